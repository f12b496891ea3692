# coldsurvey

Surveys a folder on Linux, and chooses whole dormant branches to send to cold storage. At each level
it sends a branch whole, divides it or leaves it, whichever saves most after the likely cost of
fetching it back. It only reports, and moves nothing.

Build it with `stet build`, which writes tmp/main. For a folder called research:

    $ tmp/main --terms example-terms.json research
    Surveyed 6 files in 5 folders.

    Send 1 bundle, to save 3.18 over 36 months:
    SAVES    FREES   STORES  FILES  ODDS  LAST ACTIVE  BRANCH
     3.18  15.0 GB  15.0 GB      3   0.1  2020-11-17   research/coral

    Each of these branches could go whole, and save more, but for one recent file:
    GAINS    FREES  FILE'S DATE  BRANCH            FILE
     1.82  13.0 GB  2026-12-20   research/genomes  research/genomes/todo.txt

    No branch that holds one of these is sent:
    WHY                              PATH
    dated in the future: 2036-02-07  research/radar/log.csv

| Option | What it does |
|-|-|
| `--show decisions` | Lists each level's decision instead: send, divide or leave |
| `--show paths0` | Prints only the bundles' exact paths, for `xargs -0` or `tar --null -T -` |
| `--litter '*.pek'` | Also ignores the dates of files with such names. It can be repeated |
| `--atime` | Counts reading a file as activity |
| `--ctime` | Counts copying a file in, renaming it or changing its mode as activity |

It exits with 0 for a full survey, 1 if some parts couldn't be read (the report still stands), 2 if it
couldn't start, and 3 if output was lost. A million files in memory took 8 seconds and 90 MB.

## The terms
Copy example-terms.json, and put in your own figures. All are required. Prices are in any one
currency, from 0 to 1,000,000 with up to six decimal places, and a GB is 10^9 bytes. A bundle saves

      months × (hot_per_gb_month × GB freed − cold_per_gb_month × GB stored)
    − store_per_bundle
    − odds × (recall_per_bundle + recall_per_gb × GB stored)

`recall_odds` gives the chance of a recall within `months`, for a branch that has been idle for at
least `idle_days`. List the entries by rising age. A branch that's younger than the first isn't dormant.

A branch's last activity is the latest change to any of its files. Folders' dates are ignored, and so
is the litter in src/litter.stet, such as .DS_Store and Thumbs.db. NOTES.md has the finer rules.

## What's proved, and what's tested
Proved, for any tree that the walk records and any terms:
- No folder is in two bundles.
- Each bundle saves at least a cent on the sizes that it shows. The saving is the formula above,
  rounded down, with the odds for the bundle's age.
- No bundle holds anything that the walk recorded as unreadable, dated in the future or a mount point,
  or any activity later than the date that the bundle shows.
- Of the savings and extents that it's given, the chooser picks a set that no other without overlaps
  beats. That it's given the right ones is only tested.
- The branch that's picked to free a hard-linked file holds all its names, and none is picked if a
  name wasn't found.

The compiler checks that the program can't write, rename or remove a file.

Only tested: the walk itself, which includes recognizing litter, hard links, unreadable parts, future
dates and mounts; adding up each branch's sizes, with its hard-linked data; that a branch's extent and
date take in nothing from outside it; the lone recent files; and the printed report. Thousands of random
trees are compared with a model that tries every set of bundles, and test/real_disk.py runs the
built program on a real disk.
