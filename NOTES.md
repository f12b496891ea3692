# Notes

## Open questions about the spec
- **Does a future date on litter or on a folder count?** The spec ignores those dates, and also says
  that a branch with future dates is never assumed dormant. The safer rule wins: they hold it back.
- **Should bundles be chosen for data that they only free together?** They aren't. Each bundle has
  to save money even if it's the only one sent, so two folders that are hard-linked copies of each
  other go as part of a branch that holds both, or not at all.
- **Is reading a file activity?** Not unless the operator says so, since backups and virus scanners
  read everything.

## Rules that must always hold
1. No folder is in two bundles.
2. Every bundle saves money under the figures that I supplied.
3. A branch with anything unreadable or dated in the future, however deep, is never sent.
4. Data that's still hard-linked outside the bundles is never counted as a saving.
5. A branch is as recent as its newest real file. Litter and folder dates don't make it recent.
6. No other choice of whole branches saves more.
7. The survey never changes my files.
