# coldsurvey

coldsurvey helps you move old research folders to cheap storage, when you pay for each bundle that's stored
and for each one that's recalled. It surveys a folder on Linux, and chooses which branches to send. A *branch*
is a folder with everything below it, and a *bundle* is a branch that's sent whole.

At each level it sends a branch whole, divides it or leaves it, whichever saves most after the likely cost of
fetching it back. It only reports, and moves nothing.

## A first survey
Run `stet build` in the project's folder, which writes the program to tmp/main. Then run these commands from
the same place. They make a small lab with one old project and one active one, write some made-up prices, and
survey the lab.

```sh
mkdir -p tmp/demo/lab/coral tmp/demo/lab/genomes
cd tmp/demo
head -c 1048576 /dev/urandom > lab/coral/samples.dat
touch -d 2015-06-01T12:00:00Z lab/coral/samples.dat
echo "first draft" > lab/genomes/paper.txt
echo "ask about the coral" > lab/genomes/todo.txt
echo '{
  "months": 36, "hot_per_gb_month": 1000, "cold_per_gb_month": 50,
  "store_per_bundle": 5, "recall_per_bundle": 20, "recall_per_gb": 0,
  "recall_odds": [{"idle_days": 365, "odds": 0.1}]
}' > terms.json
../main --terms terms.json lab
```

The survey sends the old project, and leaves the active one:

```text
Surveyed 3 files in 3 folders.

Send 1 bundle, to save 28.86 over 36 months:
SAVES   FREES  STORES  FILES  ODDS  LAST ACTIVE  BRANCH
28.86  1.0 MB  1.0 MB      1   0.1  2015-06-01   lab/coral
```

FREES is the space that this disk gets back, STORES is the size of the bundle in cold storage, and ODDS is the
chance that it will be recalled.

To survey a real folder, copy example-terms.json, put in your own figures, and run
`tmp/main --terms YOUR-TERMS.json FOLDER`. Read [Before you move anything](#before-you-move-anything) before you
act on the report.

## The terms
The terms are your prices, and the odds of a recall. All of the figures are required. Prices are in any one
currency, from 0 to 1,000,000 with up to six decimal places, and a GB is 10^9 bytes. A bundle saves

      months × (hot_per_gb_month × GB freed − cold_per_gb_month × GB stored)
    − store_per_bundle
    − odds × (recall_per_bundle + recall_per_gb × GB stored)

`recall_odds` gives the chance of a recall within `months`, for a branch that has been idle for at
least `idle_days`. List the entries by rising age. A branch that's younger than the first isn't dormant.

A branch has been idle since the latest change to any of its files. Folders' dates are ignored, and so are the
dates of *litter*, which is what a desktop leaves behind when someone only looks at a folder. That includes
.DS_Store, Thumbs.db and any file whose name starts with `._`, and src/litter.stet has the whole list.

## Options and exit codes
| Option | What it does |
|-|-|
| `--show decisions` | It lists the decision at each level in place of the summary: send, divide or leave. |
| `--show paths0` | It prints only the bundles' exact paths, for `xargs -0` or `tar --null -T -`. |
| `--answers FILE` | It takes [the owners' answers](#the-owners-answers) into the plan. |
| `--on DAY` | It plans for [the day of the move](#planning-for-the-day-of-the-move). |
| `--litter '*.pek'` | It also ignores the dates of files with such names. You can repeat this option. |
| `--atime` | It counts reading a file as activity. Backups and virus scanners read everything, so that isn't the default. |
| `--ctime` | It counts copying a file in, renaming it or changing its mode as activity. |

The program exits with 0 after a full survey, and with 1 if some parts couldn't be read, though the report
still stands. It exits with 2, and gives no report, if it couldn't start or it refused the answers. It exits with
3 if output was lost.

A million files on a disk in memory took 4 seconds and 55 MB, or about 95 MB as hard-linked pairs. Five
thousand answers add little to that.

## The rest of the summary
Two more tables follow the bundles, when they have any rows. The first lists each *lone recent file*, which is all
that stops a larger branch from going whole:

    Each of these branches could go whole, and save more, but for one recent file:
    GAINS    FREES  FILE'S DATE  BRANCH       FILE
     1.82  13.0 GB  2026-12-20   lab/genomes  lab/genomes/todo.txt

If that file is hard-linked, its other names in the branch follow on lines of their own. Move them all out to
get the gain. A branch that's shown as more than 200 characters is printed in full, but doesn't widen its column.

The second lists whatever holds a branch back:

    No branch that holds one of these is sent:
    WHY                              PATH
    dated in the future: 2036-02-07  lab/radar/log.csv

A branch is held back if anything in it is unreadable, is dated in the future or is a mount point. It's also
held back if its files or folders are added, moved or removed while it's being surveyed. A folder that has moved
or gone gets one row for all that was beneath it. NOTES.md has the finer rules.

## Before you move anything
**Use `--show paths0` rather than retyping a path,** since it's always exact. In a table, a path's backslashes
are doubled, and these are shown as `\xNN` bytes: white space at the start or end of any name, invisible
characters (Unicode's Default_Ignorable_Code_Point), characters that are unsafe to print, and bytes that aren't
UTF-8. So `lab/data\x20` isn't `lab/data`. Names can still look alike if they differ by the white space inside
them, by how an accent is encoded or by letters of another alphabet.

**A folder can be sent though active or kept work has a symbolic link to it,** which breaks the link. The
survey doesn't follow links, so there's no warning. Keep the folder that the link leads to.

**Take care on a live file server.** The survey opens each file, to test its permission. If another
program holds a lease on the file, as Samba can, that asks the holder to let go, and the survey can
wait 45 seconds for each such file. The file counts with the date and sizes that it has once its holder
has let go.

### What a survey can miss
A survey isn't a snapshot. It walks the disk, and then lists the folders a second time to find what has
changed. It can miss each of these changes, and still send the branch:
- A file is written, or its dates or permissions are changed, after the survey has opened it. That includes
  a save by a lease's holder that didn't let go in time.
- A file gets a new hard link after the survey has opened it. Its space still counts as freed.
- Litter is added, changed, moved or removed. Litter that's moved can count in two bundles.
- The top folder is itself renamed.
- A subfolder's path is taken by a folder with the same names, sizes and dates, unless that path is kept.
- A folder changes or leaves after its second listing. A kept folder is looked up once more, when they've
  all been listed.
- Something moves to where the walk hasn't been yet. It's planned for in its new place as if it were
  something else, even if the walk had already recorded it, or it came out of a kept folder.
- A kept folder moves, and a folder that was around it becomes unreadable, which hides the move.
- Anything happens between the survey and the move.

## The owners' answers
A folder's owner can ask you to keep it here, or tell you that they've finished with it. Put each answer on a
line of a file, and give that file to `--answers`:

    keep always lab/shared/hg38
    keep 2027-06-30 lab/trial/consent forms
    finished 2026-12-20 lab/coral

- A **keep** is in force to the end of its day. No branch that is, holds or lies within that folder is sent,
  or listed for a lone recent file. In the decisions its IF WHOLE is "kept", unless it's "held back".
- A **finished** answer makes the files in that folder, at any depth and dated up to the end of that day, count
  as idle long enough for the last entry of `recall_odds`. LAST ACTIVE still shows the true date. Later files
  count as usual, and each name of a hard-linked file is judged by where it is. It lifts no keep, and
  nothing else that holds a branch back.

The summary lists the answers:

    The owners' answers:
    LINE  COSTS  ANSWER               STATE     PATH
       1  40.50  keep always          in force  lab/shared/hg38
       2   0.00  keep 2027-06-30      in force  lab/trial/consent forms
       3      -  finished 2026-12-20  in force  lab/coral

COSTS is how much more the plan would save without that keep alone. A keep past its day is "lapsed". A
finished folder is "not found" if it isn't there, as after it's been sent, and has "newer work" if it holds
a later file that isn't litter.

### Writing the file
Spaces or tabs separate the three fields. White space at a line's ends is dropped, and blank lines and
those starting with # are skipped, so a file can have no answers in it. Days are in UTC. Write a folder's path as
this survey's tables show it, starting with the same name for the top, and with the same `\xNN` and `\\`. A final
slash is allowed.

The answers are refused in each of these cases:
- The file can't be read, or one of its lines is malformed.
- The file is empty, or its last line has no newline, since it may have been cut short.
- A keep begins in a line, even a comment, after anything but white space and #. That's what comes of joining a
  file with no final newline to another. A keep here is `keep`, then `always` or a YYYY-MM-DD, then more text. So
  a folder that's really called `keep always this` has to be written as `lab/\x6beep always this`.
- A finished day is after today, or with `--on`, after the day that's given.
- A keep in force doesn't name a folder that the survey found. A path at or beneath something unreadable, or a
  mount point, counts as found.
- A keep is in force, and its folder moves or goes during the survey, alone or with a folder around it, even if
  a new folder takes its name. Changes inside a kept folder that stays in place refuse nothing.

Two mishaps can't be seen. **A file that's cut at a line's end loses the answers after the cut.** And **a keep is
lost if it's joined to a last line of nothing but `#` and white space,** since `####keep always lab/b` is a
comment, just as `# keep always lab/b` is.

## Planning for the day of the move
A plan is for now unless `--on` is given. `--on 2027-09-01` plans for the last second of that day in UTC, with the
disk as it is now. The day has to be today or later, and a real day as YYYY-MM-DD, or the survey can't start.

It works with every other option. The summary gains the line "Planned for 2027-09-01.", and the decisions and
paths0 keep their form.
- Ages are counted up to then, for bundles, lone recent files and COSTS. A file that was last changed on
  2027-03-01, at any hour, has been idle 10 days on 2027-03-11.
- A keep whose day is earlier has lapsed, so **the plan can send a folder that's still kept today.**
- `months` isn't shortened, and the tables show each file's true date.
- A date that's in the future now still holds its branch back, even if it's before that day.

## What's proved, and what's only tested
The survey walks the disk and records what it finds. Then it makes a plan from that record, the terms, the
planned time and the list of kept folders. The proofs are about that record, so they don't cover
[what a survey can miss](#what-a-survey-can-miss).

### Proved
These rules are proved of the plan, whatever it's given:
- No folder is in two bundles.
- Each bundle saves at least a cent. The saving is the formula above, rounded down, with the odds for
  the bundle's age. Its age is that of its newest file that's neither litter nor finished. If it has only
  finished ones, it gets the last entry of `recall_odds`, so long as the clock is past 1970.
- A bundle's sizes are those of its own files. It stores a hard-linked file once, and frees it only if
  every name was found and is in that bundle. So the bundles never count more as freed than removing
  them all would release.
- A bundle's date is that of the newest file in it that isn't litter, finished or not.
- No bundle holds anything that was recorded as unreadable, dated in the future, changed during the
  survey or a mount point.
- No bundle is, holds or lies within a folder on the list of kept ones, whatever is finished.
- No other choice of bundles that follows these rules saves more. This adds up each bundle's own saving,
  in whole cents, so it leaves out hard-linked data that bundles only free together.

You can read those claims on `make` in src/plan.stet, and in src/rules.stet and src/consequences.stet.

With `--on`, it's also proved that the plan is priced for that day, with ages in whole calendar days. It's
proved that the reader of the answers refuses any that don't end with a newline. The compiler checks that the
program can't write, rename or remove a file.

The proofs don't rule out a crash. Indexes and sums that aren't proved safe are checked as the program
runs, and so are the limits on the terms.

### Only tested
- It's only tested that the walk's record matches the disk. That includes each file's sizes and date, and
  recognizing litter, hard links, unreadable parts, future dates, mounts and folders that change meanwhile.
  Mounts are only simulated.
- Reading the options, the terms and the answers is only tested. That includes refusing a keep that's joined to a
  line, and a day for `--on` that's past.
- Making the list of kept folders is only tested. That means deciding which keeps are in force, finding their
  folders, and refusing a keep that has none, or whose folder has moved or gone.
- Without `--on`, it's only tested that the plan is given that list and the current time. With it, it's only
  tested that finished days, COSTS, STATE and lone recent files are judged by the planned day.
- Working out which files are finished, each answer's COSTS and STATE, the lone recent files, the two lines about
  hard-linked data that no bundle counts, the counts of files and which way a tie goes is only tested.
- All that's printed is only tested, including the paths, the decision at each level and which changed folders
  get a row. So are the exit codes.

Run `stet prove --thorough` to check the proofs, and `stet test --thorough --scripts` to run the tests.

Thousands of random trees are compared with a model that tries every set of bundles. So is each report on 500
random simulated disks, each with its own terms. Both are tried with and without random answers. Random disks are
also planned for random days, and compared with the model, and with waiting for that day. Other random disks are
changed partway through a survey, or have the names in each row of lone files moved out and are surveyed again.
Kept folders are moved, and files are saved, at each point of a survey. Answers are cut and joined at each byte.
The tests that run the whole program on a simulated machine are in src/main.tests and src/scenes.

Three scripts run the built program on a real disk. test/real_removal.py removes the bundles of random trees, and
checks the savings against what the kernel released. test/real_disk.py tries odd names, unreadable parts, leases,
very deep trees and five thousand answers, even when it's run by root. test/readme.py runs the first survey above.
