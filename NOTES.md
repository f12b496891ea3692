# Notes

## Rules that must always hold
1. No folder is in two bundles.
2. Every bundle saves money under the figures that I supplied, with its odds on the day that's planned for.
3. A branch in which the survey finds anything unreadable or dated in the future, however deep, is never sent.
4. Data that's hard-linked outside the bundles when the survey opens it is never counted as a saving.
5. A branch is as recent as its newest real file, so work that's saved before the survey gets a file open is
   never taken as dormant. Litter and folder dates don't make a branch recent. The one exception is a file
   that its owner has called finished, and LAST ACTIVE still shows its true date.
6. No other choice of whole branches that respects the keeps saves more, when each bundle's own saving is
   added up in whole cents.
7. The survey never changes my files.
8. Work that's moved during the survey isn't overlooked or counted twice, apart from what README.md says
   that a survey can miss. If the second listing finds a folder moved or gone, nothing that was recorded in
   its old place is sent, whether it has a row or not.
9. If I move out all the names in one row of lone recent files, that branch can go whole, and saves at
   least the row's gain more than the plan did there.
10. Nothing is sent from a folder whose keep is in force on the day that's planned for, whatever the other
    answers say. A finished answer lifts no keep, and nothing else that holds a branch back. A keep is never
    dropped in silence, even if its line was joined to another or its folder moved during the walk, apart
    from the cuts, joins and moves that README.md says can't be seen.

## Other rules
### Sizes and savings
- A bundle frees its files' allocated blocks, and stores their full lengths, so holes cost and don't
  save. Folders' own blocks aren't counted. Snapshots and reflinked copies can't be seen.
- Data that's hard-linked only between chosen bundles is reported on a line of its own, and isn't in the total.
- Each bundle has to pay even if it's the only one sent. So two folders that are hard-linked copies of
  each other go as part of a branch that holds both, or not at all, and the report doesn't say why.
- A recall costs its fees, and nothing else: the model has no rent for data that has come back.
- If sending a branch whole saves the same as dividing it, it's sent whole. The top folder can be a
  bundle too.
- A branch of 2^63 bytes or more is too large to send whole, though its parts may go.

### The walk
- Litter goes with its bundle and counts toward its size. A branch with nothing but litter, or
  nothing at all, has no date, and only goes as part of a larger one.
- A `--litter` pattern is matched with a file's own name, in the same case. It never matches a folder
  or a path.
- Symbolic links, pipes and devices count as files, by their own dates. If the folder on the command line is
  a link, that one is followed, and the report's paths start with the folder's real path.
- A file is unreadable if it can't be opened, and so is an entry that vanishes while it's being examined.
  No file is read, but listing a folder may update that folder's access time.
- A date is in the future if it's a later second than this machine's clock, even if it's on litter or on a
  folder. Only modification times are checked, and those that `--atime` and `--ctime` add.
- A mount point isn't entered, and a Btrfs subvolume counts as one.
- A folder that changes, moves or goes during the survey is reported as changed. That alone doesn't change
  the exit code.
- The one row for a folder that has moved or gone is the outermost one's, even if that's its second row, and
  even if a new folder has taken its name. The folders beneath it keep any rows for other reasons.

### Lone recent files
- A lone recent file is one whose date alone worsens its branch's odds or makes it too recent, where
  moving it out would let that branch go whole and save more than the plan does there.
- A row's names are in byte order of their paths, and include any that are litter or in a finished folder.
- A branch that's sent, or lies within a bundle, gets no row.
- Of the branches that one file spoils, the greatest gain is taken first, and the outer branch on a tie.
  One that holds, or lies within, a branch already taken for that file is skipped. Different files'
  branches can still nest, and then their gains don't add up.
- The 200 characters that a path can have and still widen its column are code points, so `\xNN` is four.

### Days
- Dates are shown in UTC. Today is the day in UTC on which the survey starts, so no keep lapses partway
  through a survey.
- If a survey runs past the end of `--on`'s day, the plan is still for that day, and a file that's saved
  after it is too recent.
- If `--on` is given twice, the last one counts.

### The owners' answers
- `--answers` is refused if it's given twice, since the first file's keeps would be lost.
- A backslash that doesn't begin `\xNN` or `\\` is malformed. So is a carriage return inside any line, even
  a comment, since a keep could hide behind it. White space is Unicode's.
- A keep that's joined to another line is refused even if its YYYY-MM-DD isn't a real day.
- The first malformed line is refused before the walk. Keeps that aren't found, or whose folders moved or
  went, are all listed after it. One whose folder left before the walk got there is said not to be found.
- An answer's path is matched by its spelling, and never resolved on the disk. One that's above the top,
  or has `.`, `..` or a doubled slash below the top, isn't found, even beneath something unreadable.
- A mistyped keep inside a subfolder that was read in full is refused, even if a folder above that one
  was only partly read.
- A kept folder is watched from the start of the walk, even if it's litter or unreadable.
- A keep doesn't reach a kept file's other names, so a branch elsewhere can be sent with a hard link to
  it. The kept name and its data stay where they are, and save nothing.
- Each keep's COSTS leaves the other lines in force, so a keep that's repeated, or lies within another,
  costs 0.00, and the column doesn't add up to what all the keeps cost.
- A file is finished if any answer for a folder around it covers its date, which is the one that `--atime`
  and `--ctime` choose. "newer work" goes by that line's own day, even if another line covers the file.
