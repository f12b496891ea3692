# coldsurvey

Surveys a folder on Linux, and chooses whole dormant branches to send to cold storage. At each level
it sends a branch whole, divides it or leaves it, whichever saves most after the likely cost of
fetching it back. It only reports, and moves nothing.

Build it with `stet build`, which writes tmp/main. For a folder called research:

    $ tmp/main --terms example-terms.json research
    Surveyed 6 files in 5 folders.

    Send 1 bundle, to save 3.18 over 36 months:
    SAVES    FREES   STORES  FILES  ODDS  LAST ACTIVE  BRANCH
     3.18  15.0 GB  15.0 GB      3   0.1  2020-11-17   research/coral

    Each of these branches could go whole, and save more, but for one recent file:
    GAINS    FREES  FILE'S DATE  BRANCH            FILE
     1.82  13.0 GB  2026-12-20   research/genomes  research/genomes/todo.txt

    No branch that holds one of these is sent:
    WHY                              PATH
    dated in the future: 2036-02-07  research/radar/log.csv

If a recent file is hard-linked, its other names in that branch follow on lines of their own. Move them
all out to get the gain. A branch that's shown as more than 200 characters is printed in full, but doesn't
widen its column.

| Option | What it does |
|-|-|
| `--answers FILE` | Takes the owners' answers into the plan, as described below |
| `--on DAY` | Plans for the day of the move, as described below |
| `--show decisions` | Lists each level's decision instead: send, divide or leave |
| `--show paths0` | Prints only the bundles' exact paths, for `xargs -0` or `tar --null -T -` |
| `--litter '*.pek'` | Also ignores the dates of files with such names. It can be repeated |
| `--atime` | Counts reading a file as activity |
| `--ctime` | Counts copying a file in, renaming it or changing its mode as activity |

It exits with 0 for a full survey, 1 if some parts couldn't be read (the report still stands), 2 if it
couldn't start or refused the answers, and 3 if output was lost. A million files in memory took 4 seconds
and 55 MB, and about 95 MB as hard-linked pairs. Five thousand answers add little to that.

In a table, a path's backslashes are doubled, and these are shown as `\xNN` bytes: white space at the
start or end of any name, invisible characters (Unicode's Default_Ignorable_Code_Point), characters that
are unsafe to print, and bytes that aren't UTF-8. So `lab/data\x20` isn't `lab/data`. **Names can still
look alike** if they differ by the white space inside them, by how an accent is encoded or by letters of
another alphabet. `--show paths0` is always exact, so use it rather than retyping a path.

**Take care on a live file server.** The survey opens each file, to test its permission. If another
program holds a lease on the file, as Samba can, that asks the holder to let go, and the survey can
wait 45 seconds for each such file. The file counts with the date and sizes that it has once its holder
has let go.

## The terms
Copy example-terms.json, and put in your own figures. All are required. Prices are in any one
currency, from 0 to 1,000,000 with up to six decimal places, and a GB is 10^9 bytes. A bundle saves

      months × (hot_per_gb_month × GB freed − cold_per_gb_month × GB stored)
    − store_per_bundle
    − odds × (recall_per_bundle + recall_per_gb × GB stored)

`recall_odds` gives the chance of a recall within `months`, for a branch that has been idle for at
least `idle_days`. List the entries by rising age. A branch that's younger than the first isn't dormant.

A branch's last activity is the latest change to any of its files. Folders' dates are ignored, and so
is the litter in src/litter.stet, such as .DS_Store and Thumbs.db. A branch is held back if its files
or folders are added, moved or removed while it's being surveyed. A folder that has moved or gone gets
one row for all that was beneath it. NOTES.md has the finer rules.

## What a survey can miss
A survey isn't a snapshot. It walks the disk, and then lists the folders a second time to find what has
changed. It can miss each of these changes, and still send the branch:
- A file is written, or its dates or permissions are changed, after the survey has opened it. That includes
  a save by a lease's holder that didn't let go in time.
- A file gets a new hard link after the survey has opened it. Its space still counts as freed.
- Litter is added, changed, moved or removed. Litter that's moved can count in two bundles.
- The top folder is itself renamed.
- A subfolder's path is taken by a folder with the same names, sizes and dates, unless that path is kept.
- A folder changes or leaves after its second listing. A kept folder is looked up once more, when they've
  all been listed.
- Something moves to where the walk hasn't been yet. It's planned for in its new place, even if it came out
  of a kept folder.
- A kept folder moves, and a folder that was around it becomes unreadable, which hides the move.
- Anything happens between the survey and the move.

**A folder can be sent though active or kept work has a symbolic link to it,** which breaks the link. No link
is followed, so there's no warning. Keep the folder that the link leads to.

## The owners' answers
`--answers FILE` reads one answer from each line:

    keep always lab/shared/hg38
    keep 2027-06-30 lab/trial/consent forms
    finished 2026-12-20 lab/coral

Spaces or tabs separate the three fields. White space at a line's ends is dropped, and blank lines and
those starting with # are skipped. Days are UTC. Write a folder's path as this survey's tables show it,
starting with the same name for the top, and with the same `\xNN` and `\\`. A final slash is allowed.

The file may have been cut short if it's empty, or if its last line has no newline, so both are refused.
One with only comments or blank lines is fine. **A cut at a line's end can't be seen,** and loses the
answers after it.

A line is malformed, even a comment, if a keep begins in it after anything but white space and #. That's
what comes of joining a file with no final newline to another. A keep here is `keep`, then `always` or a
YYYY-MM-DD, then more text. So `# keep always lab/b` is still a comment, and a folder that's really
called `keep always this` has to be written as `lab/\x6beep always this`. **A keep is lost if it's
joined to a last line of nothing but `#` and white space,** since `####keep always lab/b` is a comment.

- **keep** is in force to the end of its day. No branch that is, holds or lies within that folder is sent,
  or listed for a lone recent file. In the decisions its IF WHOLE is "kept", unless it's "held back".
- **finished** makes the files in that folder, at any depth and dated up to the end of that day, count as
  idle long enough for the last entry of `recall_odds`. LAST ACTIVE still shows the true date. Later files
  count as usual, and each name of a hard-linked file is judged by where it is. It lifts no keep, and
  nothing else that holds a branch back.

The summary lists the answers:

    The owners' answers:
    LINE  COSTS  ANSWER               STATE     PATH
       1  40.50  keep always          in force  lab/shared/hg38
       2   0.00  keep 2027-06-30      in force  lab/trial/consent forms
       3      -  finished 2026-12-20  in force  lab/coral

COSTS is how much more the plan would save without that keep alone. A keep past its day is "lapsed". A
finished folder is "not found" if it isn't there, as after it's been sent, and has "newer work" if it holds
a later file that isn't litter.

There's no report if the file is empty or can't be read, a line is malformed, a finished day is after today
(or after `--on`'s day), or a keep in force doesn't name a folder that the survey found. A path at or
beneath something unreadable, or a mount point, counts as found.

A keep in force is also refused if its folder moves or goes during the survey, alone or with a folder around
it, even if a new folder takes its name. Changes inside a kept folder that stays in place refuse nothing.

## Planning for the day of the move
A plan is for now unless `--on` is given.
`--on 2027-09-01` plans for the last second of that day in UTC, with the disk as it is now. It works with
every other option. The summary says so, and the decisions and paths0 keep their form:

    Surveyed 6 files in 5 folders.
    Planned for 2027-09-01.

- Ages are counted up to then, for bundles, lone recent files and COSTS. A file that was last changed on
  2027-03-01, at any hour, has been idle 10 days on 2027-03-11.
- A keep whose day is earlier has lapsed, so **the plan can send a folder that's still kept today.** A
  finished day can be that day, but no later.
- `months` isn't shortened, and the tables show each file's true date.
- A date that's in the future now still holds its branch back, even if it's before that day.

The day can be today or later. If it's earlier, or isn't a real day as YYYY-MM-DD, there's no report, and
the exit code is 2.

## What's proved, and what's tested
The survey walks the disk and records what it finds. Then it makes a plan from that record, the terms, the
time and the list of kept folders. These rules are proved of the plan, whatever it's given:
- No folder is in two bundles.
- Each bundle saves at least a cent. The saving is the formula above, rounded down, with the odds for
  the bundle's age. Its age is that of its newest file that's neither litter nor finished. If it has only
  finished ones, it gets the last entry of `recall_odds`, so long as the clock is past 1970.
- A bundle's sizes are those of its own files. It stores a hard-linked file once, and frees it only if
  every name was found and is in that bundle. So the bundles never count more as freed than removing
  them all would release.
- A bundle's date is that of the newest file in it that isn't litter, finished or not.
- No bundle holds anything that was recorded as unreadable, dated in the future, changed during the
  survey or a mount point.
- No bundle is, holds or lies within a folder on the list of kept ones, whatever is finished.
- No other choice of bundles that follows these rules saves more. This adds up each bundle's own saving,
  in whole cents, so it leaves out hard-linked data that bundles only free together.

With `--on`, it's also proved that the plan is priced for that day, with ages in whole calendar days. It's
proved that the reader of the answers refuses any that don't end with a newline. The compiler checks that the
program can't write, rename or remove a file.

**The proofs are about the record, and the disk can change during the walk.** A file that's written or
hard-linked after the walk has passed it is planned for as it was. A folder that's moved can be recorded
again in its new place, as if it were another folder, and be sent from there. So a keep is refused if its
folder is seen to have moved. Seeing that is only tested.

The proofs don't rule out a crash. Indexes and sums that aren't proved safe are checked as the program
runs, and so are the limits on the terms.

Only tested:
- That the walk's record matches the disk. That includes each file's sizes and date, and recognizing
  litter, hard links, unreadable parts, future dates, mounts and folders that change meanwhile. Mounts
  are only simulated.
- Reading the options, the terms and the answers, which includes refusing a keep that's joined to a line.
- Making the list of kept folders: deciding which keeps are in force, finding their folders, and refusing
  a keep that has none, or whose folder has moved or gone.
- Without `--on`, that the plan is given that list and the current time.
- Which files are finished, and each answer's COSTS and STATE.
- With `--on`, that a past day is refused, and that finished days, COSTS, STATE and lone recent files are
  judged by the planned day.
- The lone recent files, the two lines about hard-linked data that no bundle counts, the counts of
  files, and which way a tie goes.
- All that's printed, including the paths, the decision at each level and which changed folders get a
  row, and the exit codes.

Thousands of random trees are compared with a model that tries every set of bundles. So is each report
on 500 random simulated disks, each with its own terms. Both are tried with and without random answers.
Random disks are also planned for random days, and compared with the model, and with waiting for that day.
Other random disks are changed partway through a survey, or have the names in each row of lone files
moved out and are surveyed again. Kept folders are moved, and files are saved, at each point of a survey.
Answers are cut and joined at each byte. test/real_removal.py removes the bundles of random trees on a real
disk, and checks the savings against what the kernel released. test/real_disk.py tries odd names,
unreadable parts, leases, very deep trees and five thousand answers there, even when it's run by root.
