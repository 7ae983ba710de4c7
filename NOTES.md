# Notes

## Rules that must always hold
1. A store whose check fails gets its exact previous tree back.
2. Two stores that cover for each other are never in the same wave.
3. No large wave of a rollout includes equipment that hasn't passed in an earlier one.
4. A release never overwrites or removes a store's local files.
5. A store always has a whole tree, the old or the new, even after a kill or a power cut. It only
   keeps the new one if its check passed, and the report names the version that it really has.
6. Once a store has failed, no store with the same equipment is given that release, until the
   operator says so. Going back to a release is the operator's say-so.
7. Putting a store back never destroys a local file that was written during its trial, even if a
   kill, a power cut or a full disk interrupts it.
8. The program never changes or deletes a rescued folder, or an original.
9. The program never destroys the only copy of a file that a store had before its first release,
   unless that release came before originals were kept.
10. Renaming a model or a column throughout stores.csv is never enough to give the release to a
    store like one that failed. Swapping two names that the failed store has both of isn't renaming.
11. Withdrawing never loses a local file or turns it back to older contents, even after a kill or a
    power cut.
12. No store is given a version that was withdrawn from it, until the operator uses `--retry`.
13. No other store is started while a pilot is still to be tried in that run.
14. A tree that was copied from a changing store never goes in.
15. No run gives anyone access to a file that neither the release nor the store gave them. Whatever
    is renamed or replaced, no file's contents appear in a store with another file's owner or mode.
16. No release or withdrawal removes a store's own folder.

## Other rules
Waves
- A large wave is one of more stores than `--small`.
- After any pilots, waves stay small until all the equipment of the unsuspected stores has passed.
  Then a wave has at most twice as many stores as have passed, or `--small` if that's more.
- Only passes of this version count, with the equipment that the store had at the time.
- A failure in a large wave calls off its stores that haven't started. In a small wave, it only
  calls off those with all of the failed store's equipment. Stores that started together all finish.
- Models are compared exactly as they're written, apart from the spaces around them.

Pilots
- Rules 2 and 3 outrank `--first`, so the pilots may take several waves, all ahead of the others.
- `--first` lifts no hold or halt. A pilot whose hold lifts once other stores have started stays
  `waiting`, and the next run tries it.
- Each pilot, in the order named, joins the pilots' wave unless that would break rule 2 or 3. Those
  that are left make up the next one in the same way. Nothing else limits such a wave's size.
- A pilot with only some of a cause's suspects goes with the other pilots, and isn't tried alone.
- A failure calls off pilots as it does other stores. They still go first, unless it holds them back
  or halts the rollout.
- A pilot that's blocked has had its turn, so the other stores go on.

Causes and halts
- A suspect is one piece of equipment that hasn't passed, or a pair that has never passed together.
  The one that explains the most failures is taken first. On a tie, one piece comes before a pair,
  and then the order of stores.csv decides, whichever store failed first.
- A store with only some of a cause's suspects is tried alone, once no unsuspected store is left. A
  store with all of them is never tried.
- The rollout halts if a failure has no suspect, or if there are more separate causes than stores
  that have passed. To lift it, use `--retry`, or `--skip` for the stores that failed.
- A halt doesn't undo the stores that passed. To take them back, withdraw the release.
- Each run works out holds and halts afresh, from stores.csv and the results that it doesn't skip.
  So sorting stores.csv can settle a tie another way, and let a held-back store be tried. Skipping
  or removing a store that passed can lift a halt.
- A store whose result was never saved is tried again. That includes one that failed just before a
  kill, or on a disk that stayed full.
- A check that times out or is killed by a signal has failed. One that can't be started ends the run
  with an error, and counts against no store. Whatever a check leaves running is killed.
- A store that's taken out of stores.csv is treated as skipped, and isn't in the report.
- Swapping two names that a failed store has both of, as with `scale=A;B`, counts as a change to
  other stores' rows, and can lift a hold. A store with all of its equipment is still never tried.
- A refusal names the missing piece that's first by `column=model`, whether in capitals or not.
- A failure is saved as soon as the check ends, and a signal waits for that. If the disk refuses it,
  the store is put back first.

Files
- A store's local files are whatever its current release didn't bring, and whatever local.txt lists,
  or listed when that release went in. A first release replaces the unlisted files that it also has.
- A folder that's local when a release goes in or is withdrawn stays local, even once its line is
  taken out of local.txt. So does one that was only kept for the local files in it.
- A folder that a store deletes and makes again is taken for the one that was there before.
- A release that has a file whose line was taken out of local.txt is blocked, until the file is
  listed again or deleted from the store.
- A store is blocked, and left as it was, if a local file is at a path that the release needs, if it
  changes during the copy, if it's a link or has a mount in it, or if it can't be copied. That says
  nothing about its equipment, and the next run tries it again. A copy that's half-made, or was
  made from a changing tree, is removed, unless the run was stopped.
- A change to the store's own folder counts as a change during the copy, as does a file that came
  and went. What goes through a pipe, a socket or a device doesn't.
- A local.txt that can't be read, even a broken link, stops a run before it changes a store.
- A line of local.txt that isn't a plain path is reported before any line that names nothing.
- A line doesn't name what's behind a link in a store, or in a store that can't be read.
- An edit to one of the release's files is lost at the next release, unless local.txt lists it.
- A store that lacks a listed file gets the release's.
- Local files keep their owner, mode, modification time, extended attributes and hard links to each
  other, but not their holes. A link loses its extended attributes. They inherit no ACL. A folder
  that the store already has keeps its own owner and mode.
- A release's own ACLs aren't copied. The mode is narrowed wherever dropping the ACL would let
  somebody do more, so if an ACL gives one user less than everyone else, they all get that little.
- A set-group-ID fleet folder only gives the release's files its group if the store's folder is
  set-group-ID too, with the same group.
- A store's pipes, sockets and devices are the same ones in both trees. A put-back restores their
  owner and mode, but not their times or ACLs.
- The release's files belong to whoever runs the program. They keep their permissions, without
  set-ID and sticky bits, and their modification times. A release can't have pipes or devices.
- A version can't be rolled out again with other contents, and editing a release during its rollout
  ends the run with an error.
- A store's version is the one that this program last installed. Changes by hand aren't noticed.
- One run at a time may change a fleet. A second is refused, and doesn't wait.

Rescues
- A write during a trial is a new file, link or folder, even an empty one, or a file that's renamed
  or whose contents, times, mode, owner or attributes are set. A change to an existing folder's own
  mode or owner doesn't count.
- A file counts as listed if local.txt had it when the run began, or has it when the store is put
  back. If local.txt can't be read or is invalid by then, every file counts.
- A rejected tree that can't be examined is rescued, whether or not anything was written in it.
- If a rescue fails, as on a full disk, the store has its old tree but stays `unchecked`, and the
  run ends with an error. No rollout goes ahead until `recover` or `roll` has finished the rescue.
- Only folders named 1, 2, 3 and so on count in rescued/. A number that a file or a link has taken
  is passed over.
- Rescued folders are listed even for a store that's no longer in stores.csv, and by a `recover`
  that fails for some store. A `roll` that ends with an error or a signal has no report to list
  them.

Originals
- If the tree can't be moved to original/, as on a full disk or if something has that name, the
  store has passed, and the run ends with an error. The tree waits in spare/, as it may after a
  kill, and no run goes ahead until `recover`, `roll` or `withdraw` has moved it, which is silent.
- Once a store has gone back from a first release, its next original takes the first name that's
  free among original, original-2, original-3 and so on.
- An original's pipes, sockets and devices are the store's too, and have the same owner and mode.

Withdrawals
- Every chosen store's failure is saved before any tree changes, and a signal waits for that. Each
  run saves it again for the stores that still have the version, with their equipment as now listed.
- An unknown version is reported before an unknown store, and both before anything is recovered.
  A line of local.txt that names nothing is refused after recovery, even if no store is chosen.
- The report forgets which stores the last rollout skipped or found blocked.
- A file that comes back has the owner, mode, modification time and extended attributes that it had.
  A folder that's still there keeps those that it has now.
- A file that's local when a store goes back stays local, even if the earlier release has one too.
- In a trial of going back to `unknown`, every file is local, so a write to any of them is rescued.
- A store whose earlier tree was deleted from spare/ or previous/ is blocked with
  `no earlier tree is kept`.
- A store goes back to a version even if that has since failed a check there. If the check passes,
  that failure is forgotten.
- A file that a release removed comes back even if local.txt has listed it since, if the store has
  nothing there.
- A store is blocked if its original, or any replaced file in it, is gone, even if every file that
  was replaced has been listed since.
