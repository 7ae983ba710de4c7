# Notes

## Rules that must always hold
1. A store whose check fails gets its exact previous tree back.
2. Two stores that cover for each other are never in the same wave.
3. No large wave of a rollout includes equipment that hasn't passed in an earlier one.
4. No release or withdrawal overwrites or removes a store's local file or its own folder, or turns a
   local file back to older contents, even after a kill or a power cut.
5. The program never destroys a local file that was written during a trial, or the only copy of a
   file that a store had before its first release, even if a kill, a power cut or a full disk
   interrupts it. It never changes or deletes the rescued folders and originals that hold them. A
   first release that came before originals were kept is the one exception.
6. A store always has a whole tree, the old or the new, even after a kill or a power cut, and never
   one that was copied from a changing store. It only keeps the new one if its check passed, and the
   report names the version that it really has.
7. Once a store has failed a release or had it withdrawn, neither it nor a store with the same
   equipment is given that release until the operator says so. Going back to it is such a say-so,
   but a store that it was withdrawn from needs `--retry`. Renaming a model or a column throughout
   stores.csv never is.
8. No other store is started while a pilot is still to be tried in that run.
9. No run gives anyone access to a file that neither the release nor the store gave them. Whatever
   is renamed or replaced, no file's contents appear in a store with another file's owner or mode.

## Other rules
These are the ones that neither SPEC.md nor README.md gives.

Waves
- After any pilots, waves stay small until all the equipment of the unsuspected stores has passed.
  Then a wave has at most twice as many stores as have passed, or `--small` if that's more.
- A pass counts for the equipment that the store had at the time.
- A failure in a large wave calls off its stores that haven't started. In a small wave, it only
  calls off those with all of the failed store's equipment. Stores that started together all finish.
- Models are compared exactly as they're written, apart from the spaces around them.
- Each pilot, in the order named, joins the pilots' wave unless that would break rule 2 or 3. Those
  that are left, or are called off, make up the next one in the same way. Nothing else limits such a
  wave's size.

Causes and halts
- A suspect is one piece of equipment that hasn't passed, or a pair that has never passed together.
  The one that explains the most failures is taken first. On a tie, one piece comes before a pair,
  and then the order of stores.csv decides, so sorting it can let a held-back store be tried.
- A store with all of a cause's suspects is held back. One with only some of them is tried alone,
  once no unsuspected store is left, unless it's a pilot, which goes with the other pilots.
- The rollout halts if a failure has no suspect, or if there are more separate causes than stores
  that have passed. Skipping or removing a store can lift a halt, whether it failed or passed.
- A failure is saved as soon as the check ends, and a signal waits for that. A store whose result
  was never saved, as after a kill or on a disk that stayed full, is tried again.
- A check that's killed by a signal has failed. One that can't be started ends the run with an
  error, and counts against no store. Whatever a check leaves running is killed.
- A store that's taken out of stores.csv is treated as skipped, and has no row in the report.
- Swapping two names that a failed store has both of, as with `scale=A;B`, isn't renaming under
  rule 7. It can lift a hold, though a store with all of that equipment is still never tried.
- A refusal names the missing piece that's first by `column=model`, whether in capitals or not.

local.txt
- If it can't be read, even as a broken link, the run stops before it changes a store.
- A line that isn't a plain path is refused, and is reported before any line that names nothing.
- A line doesn't name what's behind a link in a store, or in a store that can't be read.
- A store that lacks a listed file gets the release's.
- An edit to one of the release's files is lost at the next release, unless it's listed.
- A release that has a file whose line was taken out is blocked, until the file is listed again or
  deleted from the store.

Files
- A folder stays the store's own once it has been listed, or has been kept for the local files in
  it. One that a store deletes and makes again is taken for the one that was there before.
- A store is also blocked if it's a link, has a mount in it or can't be copied. A copy that's
  half-made, or was made from a changing tree, is removed, unless the run was stopped.
- A change to the store's top folder counts as a change during the copy, as does a file that came
  and went. What goes through a pipe, a socket or a device doesn't.
- Local files keep their owner, mode, modification time and hard links to each other, and all but
  links keep their extended attributes. They inherit no ACL.
- A store's pipes, sockets and devices are the same ones in all of its trees, even an original. A
  put-back restores their owner and mode, but not their times or ACLs.
- The release's files belong to whoever runs the program. They keep their modification times, and
  lose any set-ID and sticky bits. A release can't have pipes or devices.
- A set-group-ID fleet folder only gives the release's files its group if the store's folder is
  set-group-ID too, with the same group.
- A version can't be rolled out again with other contents, and editing a release during its rollout
  ends the run with an error.
- A store's version is the one that this program last installed. Changes by hand aren't noticed.
- One run at a time may change a fleet. A second is refused, and doesn't wait.

Rescues and originals
- A write during a trial is a new file, link or folder, even an empty one, or a file that's renamed
  or whose contents, times, mode, owner or attributes are set. A change to an existing folder's own
  mode or owner doesn't count.
- For a rescue, a file counts as listed if local.txt had it when the run began, or has it when the
  store is put back. Every file counts if local.txt is unreadable or invalid by then, or if the
  store was going back to `unknown`.
- A rejected tree that can't be examined is rescued, whether or not anything was written in it.
- If a rescue fails, as on a full disk, the store has its old tree but stays `unchecked`. If an
  original can't be moved into place, the store has passed, and that tree waits in spare/, as it may
  after a kill. Either ends the run with an error, and no run goes ahead until recovery has finished
  the job. Recovery prints nothing about an original.
- Only folders named 1, 2, 3 and so on count in rescued/. A number that a file or a link has taken
  is passed over.
- Rescued folders are listed even for a store that's no longer in stores.csv, and by a `recover`
  that fails for some store. A `roll` that ends with an error or a signal has no report to list
  them.

Withdrawals
- A signal waits for a chosen store's failure to be saved. Each run saves it again for the stores
  that still have the version, with their equipment as it's now listed.
- An unknown version is reported before an unknown store, and both before anything is recovered.
  A line of local.txt that names nothing is refused after recovery, even if no store is chosen.
- The report forgets which stores the last rollout skipped or found blocked.
- A file that comes back has the owner, mode, modification time and extended attributes that it had,
  as a local file does. A folder that's still there keeps those that it has now.
- A file that's local when a store goes back stays local, even if the earlier release has one too.
- A file that a release removed comes back even if local.txt has listed it since, if the store has
  nothing there.
- A store goes back to a version even if that has since failed a check there. If the check passes,
  that failure is forgotten.
- A store is blocked if any replaced file is gone from its original, even one that has been listed
  since.
