# Reviews

## 2027-01-09, of commit 9b9615f
I found one bug, by running the built program on real disks.

### Bug: a kept folder that's moved during the survey is sent
**Input.** lab/hg38 is kept. After the walk has passed it, and before the walk reaches lab/shared, its
owner moves it there. The many files in lab/m only keep the walk busy. In an empty folder, with `$PROGRAM`
for the built program:

    mkdir -p lab/hg38 lab/m lab/shared
    head -c 40960 /dev/zero | tee lab/hg38/ref > lab/shared/old
    touch -d 2020-01-01 lab/hg38/ref lab/shared/old
    (cd lab/m && seq 200000 | xargs touch)
    echo 'keep always lab/hg38' > answers
    echo '{"months": 1, "hot_per_gb_month": 1000000, "cold_per_gb_month": 0, "store_per_bundle": 1,
      "recall_per_bundle": 2, "recall_per_gb": 0, "recall_odds": [{"idle_days": 10, "odds": 0}]}' > terms
    (sleep 0.3; mv lab/hg38 lab/shared/) &
    $PROGRAM -t terms lab --answers answers --show paths0

For exact timing, make the move while a lease on a file in lab/m holds the walk, as `survey_during` in
test/program.py does. That gave the same answer.

**Right answer.** No bundle holds hg38: either lab/shared is held back, or the keep is refused. NOTES.md
says that nothing is sent from a folder whose keep is in force (rule 11), that a keep is never dropped in
silence (12), and that nothing is sent from a folder that the second listing finds moved (10). A survey
before the move sends lab/shared without hg38 in it, and one after the move refuses the keep, with exit
code 2.

**What it did.** It printed `lab/shared`, exited with 0, and wrote nothing to standard error. Whoever acts
on that list sends the kept folder away. The summary prices hg38's file into the bundle, while it says
that the keep is in force. Its warnings name only lab and the old path:

    SAVES    FREES   STORES  FILES  ODDS  LAST ACTIVE  BRANCH
    80.92  81.9 kB  81.9 kB      2     0  2020-01-01   lab/shared

    LINE  COSTS  ANSWER       STATE     PATH
       1   0.00  keep always  in force  lab/hg38

    changed during the survey  lab
    changed during the survey  lab/hg38

Rule 10 fails without a keep too. I moved lab/p to lab/q/p while the walk was in it. lab/p was listed as
changed, and lab/q/p/a and lab/q/p/z were sent. That does no harm that I could see, so the rule may only
be meant for the old paths.

### For the owner to decide
I saw each of these. They're deliberate, or follow from the written rules, but could hurt a user.

1. **Should a file that's written during the survey hold its branch back?** I appended to a file after
   the walk had passed it. Its branch was sent, as last active in 2020, with no warning. In the same way, a
   file that got a hard link outside the top still counted as freed, and a litter folder that was moved
   counted in two bundles. NOTES.md names these gaps, but README.md's list of three missed cases doesn't.
2. **Are README.md's three missed cases acceptable?** In each, a path was sent with no warning, though
   another folder had taken it. Where the top was renamed, or a subfolder left after its second listing,
   that other folder held work from today.
3. **Should a line that hides a keep be refused?** If owners' files are joined by `cat`, and one has no
   final newline, a line can read `finished 2026-12-20 lab/akeep always lab/b`. Then lab/b is sent, with
   exit code 0. The summary shows the line as "not found", and the decisions and paths0 show nothing. A
   lapsed keep hides the next line too, and so does a comment that ends in U+2028 and not a newline.
4. **Should a keep reach what its symbolic links point to?** With `keep always lab/k` and a link from
   lab/k/ref to ../ref, lab/ref is sent, which breaks the link. Keeping lab/k/ref itself is refused.
5. **Should paths0 warn when `--on` lists a folder that's still kept today?** With `keep 2027-06-30 lab/k`
   and `--on 2027-09-01`, it lists lab, and nothing shows that the list is for a later day.
6. **With `--on`, is a date before that day still in the future?** This is NOTES.md's open question. Run
   today, the ticket's own example, a file dated 2027-03-01 with `--on 2027-03-11`, is held back as "dated in
   the future", and isn't 10 days idle. That's the safer reading, and SPEC.md supports it.
7. **Should the report say why hard-linked copies stay?** Two dormant copies under an active folder give
   only "No branch is worth sending", though sending both would save money.
8. **Is 45 seconds for each leased file acceptable?** One lease that wasn't given up took that long, so a
   hundred would take over an hour.

### What else I tried, and found right
- 10,000 random real trees, against a model of my own in exact fractions. They had hard links, holes,
  litter, future dates, odds that rise with age, random answers and `--on` days, in far time zones. The
  bundles, savings, lone files, COSTS and states all agreed.
- `--on` with today, yesterday, leap days, 9999-12-31 and a dozen malformed days. File dates at both ends
  of time.
- 84 odd folder names, each kept by the path that the table showed. Answers with a byte order mark, in
  UTF-16, from a pipe and given twice. Terms that were cut short, too precise or had a key twice.
- The top named through links, `..` and doubled slashes. Keeps and typos beneath unreadable folders.
- Folders moved into a kept one, renamed and replaced during the survey.
- A million files in one folder, 100,000 folders with 67,000 answers, a file with 50,000 names, and a tree
  20,000 deep with a hard link at each level. None took over 5 seconds or 120 MB.

I didn't try mounts or network disks.
