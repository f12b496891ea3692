# Reviews

## 2027-01-09, a second review, of commit 246f91b
I found one narrow bug. The code hasn't changed since the review below, so its bug and questions stand.

### Bug: work that's saved as the survey breaks a lease is sent as dormant
**Input.** A program holds a write lease on an old file, and has changes that it hasn't written yet. When
the survey asks for the file, it writes them and then lets go, as a lease's holder is meant to. README.md
names Samba as such a program, though I only tried this script. In an empty folder, with `$PROGRAM` for the
built program:

    mkdir -p lab/p
    head -c 40960 /dev/zero > lab/p/data
    touch -d 2020-01-01 lab/p/data
    touch lab/new1 lab/new2
    echo '{"months": 1, "hot_per_gb_month": 1000000, "cold_per_gb_month": 0, "store_per_bundle": 1,
      "recall_per_bundle": 2, "recall_per_gb": 0, "recall_odds": [{"idle_days": 10, "odds": 0}]}' > terms
    python3 -c 'if True:
      import fcntl, os, signal, subprocess
      signal.pthread_sigmask(signal.SIG_BLOCK, [signal.SIGIO])
      with open("lab/p/data", "r+b") as file:
        file.write(b"new work")  # only buffered so far
        fcntl.fcntl(file, fcntl.F_SETLEASE, fcntl.F_WRLCK)
        survey = subprocess.Popen([os.environ["PROGRAM"], "-t", "terms", "lab"])
        signal.sigtimedwait([signal.SIGIO], 60)
      survey.wait()'

**Right answer.** lab/p isn't sent, since a branch is as recent as its newest real file (NOTES.md, rule 5).
The file had today's date before the survey managed to open it. NOTES.md excuses a write to a file that the
walk "has passed", but here the walk was waiting at that file, for that write. It's close to question 1
below, but it needs no unlucky timing, as the survey itself brings the write about.

**What it did.** In 20 runs of 20, it sent lab/p with no warning, and exited with 0. A second survey
straight afterwards says "No branch is worth sending."

    SAVES    FREES   STORES  FILES  ODDS  LAST ACTIVE  BRANCH
    39.96  41.0 kB  41.0 kB      1     0  2020-01-01   lab/p

### For the owner to decide
I saw each of these. They follow from the written rules, but could hurt a user. The numbers go on from the
review below.

9. **Should an answers file that's cut short be refused?** `finished 2027-01-08 c/p/old`, cut after `c/`,
   finishes the whole top. All of it was sent, with other folders' work from four days ago, and exit code 0.
   A file that's cut to nothing is accepted too, so any keeps are lost. Asking for a final newline would
   catch the first case, and the joined files of question 3.
10. **Is every `._` file litter, whatever its size?** A 50 MB file from today called `._run1.h5.Ab12Cd` was
    ignored, and its folder was sent as last active in 2020. So was `._config.yml.swp`. Those are the names
    that rsync and vim give their working copies of `_run1.h5` and `_config.yml`.
11. **Should a folder be sent while active work links to it?** With a symbolic link from an active
    k/act/ref to ../ref, k/ref is sent with no warning. This is question 4, without a keep.
12. **Should one very long path widen every row of lone recent files?** The BRANCH column is padded to its
    longest path. With 3,000 rows, the summary took 14 MB of memory and was 152 kB long. One more row,
    6,000 folders deep with names of 255 bytes, made that 8.8 GB and 4.6 GB. Nobody would make such a tree
    by hand, but any user of the disk could. paths0 isn't affected.

### What else I tried, and found right
- 6,000 random real trees against a model of my own, with `--atime`, `--ctime`, `--litter`, keeps, pipes,
  links and each way of being unreadable. The bundles, exit codes and 10,412 rows of decisions agreed. In 736
  of them I moved out the first lone file's names, and the model's gain was exactly the row's.
- 52,000 surveys while two processes kept swapping files, folders, pipes and symbolic links. None panicked
  or hung, and each still reported the one dormant folder that was left alone.
- Interrupting, stopping and resuming a survey, a closed standard output, and limits of 5 to 256 open files.
- Abbreviated, empty and misplaced options. Terms with exponents, quoted numbers and a byte order mark.
- paths0 into tar, with backslashes and `*` in names. A top that starts with a dash, or goes through a link
  and then `..` to another parent.
- Two mount points that the machine already had, and a keep beneath one.
- Twenty hard-linked snapshots of 50,000 files, a million names dated in the future, and 100,000 lone files.
  None took over 6 seconds or 320 MB.

I didn't try bind mounts, network disks or a real Samba server.

## 2027-01-09, of commit 9b9615f
I found one bug, by running the built program on real disks.

### Bug: a kept folder that's moved during the survey is sent
**Input.** lab/hg38 is kept. After the walk has passed it, and before the walk reaches lab/shared, its
owner moves it there. The many files in lab/m only keep the walk busy. In an empty folder, with `$PROGRAM`
for the built program:

    mkdir -p lab/hg38 lab/m lab/shared
    head -c 40960 /dev/zero | tee lab/hg38/ref > lab/shared/old
    touch -d 2020-01-01 lab/hg38/ref lab/shared/old
    (cd lab/m && seq 200000 | xargs touch)
    echo 'keep always lab/hg38' > answers
    echo '{"months": 1, "hot_per_gb_month": 1000000, "cold_per_gb_month": 0, "store_per_bundle": 1,
      "recall_per_bundle": 2, "recall_per_gb": 0, "recall_odds": [{"idle_days": 10, "odds": 0}]}' > terms
    (sleep 0.3; mv lab/hg38 lab/shared/) &
    $PROGRAM -t terms lab --answers answers --show paths0

For exact timing, make the move while a lease on a file in lab/m holds the walk, as `survey_during` in
test/program.py does. That gave the same answer.

**Right answer.** No bundle holds hg38: either lab/shared is held back, or the keep is refused. NOTES.md
says that nothing is sent from a folder whose keep is in force (rule 11), that a keep is never dropped in
silence (12), and that nothing is sent from a folder that the second listing finds moved (10). A survey
before the move sends lab/shared without hg38 in it, and one after the move refuses the keep, with exit
code 2.

**What it did.** It printed `lab/shared`, exited with 0, and wrote nothing to standard error. Whoever acts
on that list sends the kept folder away. The summary prices hg38's file into the bundle, while it says
that the keep is in force. Its warnings name only lab and the old path:

    SAVES    FREES   STORES  FILES  ODDS  LAST ACTIVE  BRANCH
    80.92  81.9 kB  81.9 kB      2     0  2020-01-01   lab/shared

    LINE  COSTS  ANSWER       STATE     PATH
       1   0.00  keep always  in force  lab/hg38

    changed during the survey  lab
    changed during the survey  lab/hg38

Rule 10 fails without a keep too. I moved lab/p to lab/q/p while the walk was in it. lab/p was listed as
changed, and lab/q/p/a and lab/q/p/z were sent. That does no harm that I could see, so the rule may only
be meant for the old paths.

### For the owner to decide
I saw each of these. They're deliberate, or follow from the written rules, but could hurt a user.

1. **Should a file that's written during the survey hold its branch back?** I appended to a file after
   the walk had passed it. Its branch was sent, as last active in 2020, with no warning. In the same way, a
   file that got a hard link outside the top still counted as freed, and a litter folder that was moved
   counted in two bundles. NOTES.md names these gaps, but README.md's list of three missed cases doesn't.
2. **Are README.md's three missed cases acceptable?** In each, a path was sent with no warning, though
   another folder had taken it. Where the top was renamed, or a subfolder left after its second listing,
   that other folder held work from today.
3. **Should a line that hides a keep be refused?** If owners' files are joined by `cat`, and one has no
   final newline, a line can read `finished 2026-12-20 lab/akeep always lab/b`. Then lab/b is sent, with
   exit code 0. The summary shows the line as "not found", and the decisions and paths0 show nothing. A
   lapsed keep hides the next line too, and so does a comment that ends in U+2028 and not a newline.
4. **Should a keep reach what its symbolic links point to?** With `keep always lab/k` and a link from
   lab/k/ref to ../ref, lab/ref is sent, which breaks the link. Keeping lab/k/ref itself is refused.
5. **Should paths0 warn when `--on` lists a folder that's still kept today?** With `keep 2027-06-30 lab/k`
   and `--on 2027-09-01`, it lists lab, and nothing shows that the list is for a later day.
6. **With `--on`, is a date before that day still in the future?** This is NOTES.md's open question. Run
   today, the ticket's own example, a file dated 2027-03-01 with `--on 2027-03-11`, is held back as "dated in
   the future", and isn't 10 days idle. That's the safer reading, and SPEC.md supports it.
7. **Should the report say why hard-linked copies stay?** Two dormant copies under an active folder give
   only "No branch is worth sending", though sending both would save money.
8. **Is 45 seconds for each leased file acceptable?** One lease that wasn't given up took that long, so a
   hundred would take over an hour.

### What else I tried, and found right
- 10,000 random real trees, against a model of my own in exact fractions. They had hard links, holes,
  litter, future dates, odds that rise with age, random answers and `--on` days, in far time zones. The
  bundles, savings, lone files, COSTS and states all agreed.
- `--on` with today, yesterday, leap days, 9999-12-31 and a dozen malformed days. File dates at both ends
  of time.
- 84 odd folder names, each kept by the path that the table showed. Answers with a byte order mark, in
  UTF-16, from a pipe and given twice. Terms that were cut short, too precise or had a key twice.
- The top named through links, `..` and doubled slashes. Keeps and typos beneath unreadable folders.
- Folders moved into a kept one, renamed and replaced during the survey.
- A million files in one folder, 100,000 folders with 67,000 answers, a file with 50,000 names, and a tree
  20,000 deep with a hard link at each level. None took over 5 seconds or 120 MB.

I didn't try mounts or network disks.
