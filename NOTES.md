# Notes

## Open questions about the spec
- **Which files are a store's own?** Taken as: whatever the store's current release didn't bring,
  and whatever local.txt lists. A store that has never had a release from this program has no such
  history, so there the release replaces the files that it also has, unless they're listed.
- **May a similar store be tried, to tell suspects apart?** Taken as yes. One failure often leaves
  the till, the scale and the printer all under suspicion. A store with only some of them is then
  tried alone, once no unsuspected store is left. A store with all of them is never tried.
- **Does a halt undo the stores that passed?** Taken as no, since their local files have moved on.
  To take them back, roll out the older release.
- **What is a large wave?** Taken as one of more than three stores, or of more than `--small`.

## Rules that must always hold
1. A store whose check fails gets its exact previous tree back.
2. Two stores that cover for each other are never in the same wave.
3. No large wave includes equipment that hasn't passed in an earlier one.
4. A release never overwrites or removes a store's local files.
5. A store always has a whole tree, the old or the new, even after a kill or a power cut. It only
   keeps the new one if its check passed, and the report names the version that it really has.
6. Once a store has failed, no store with the same equipment is given that release, until the
   operator says so.
