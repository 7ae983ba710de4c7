# Reviews

## 2027-01-09, of e9bb30f
Three bugs, none of which loses a file's contents or breaks a rule of SPEC.md. All of this was seen
in the built program, run as root on ext4.

### What was tried
- 3,600 drawn fleets, three runs each, with pilots, partners and faults of one to three pieces of
  equipment. Partners, large waves, the pilots' order, exit codes, `status` and `plan` were right.
- 2,700 drawn histories of releases, withdrawals, hand edits and changes to local.txt, with paths
  that turn between file, folder and link. No local file was lost, and each failed check left the
  tree as it was.
- Odd stores.csv files; odd names for stores, versions and files, including ones that aren't UTF-8;
  odd times, owners and modes; pipes, hard links, 1,200 levels of folders, and a fleet behind links.
- A kill, a pause past `--timeout` and `nohup`; checks that can't start or leave a daemon behind;
  `status` in a loop during rollouts and withdrawals; running out of open files; 3,000 stores; and a
  store of 100,000 files.
- Not tried: mounts, a full disk, power cuts, and any user but root. From reading the code, a bind
  mount from the same disk may not be noticed as "a mount in it", so that's worth a try.

### Bugs, worst first
**1. A release removes a store's own empty folder, if the release before it had that folder too.**

    mkdir -p f/stores/a/spool 1/spool 2
    printf 'store,till,covers\na,X,\n' > f/stores.csv
    chown 12:12 f/stores/a/spool
    echo r > 1/spool/README; echo 1 > 1/till; echo 2 > 2/till
    waves roll f 1 --check /bin/true
    waves roll f 2 --check /bin/true

- Right: a/spool is still there, and belongs to user 12. The store had it before any release, so
  release 1 didn't bring it, which makes it local (NOTES.md, Files, and rule 4). Withdrawing 1
  leaves it in place, and so does going straight to release 2.
- Seen: a/spool is gone, and the report says `passed`. So a spool that happens to be empty on
  release night is removed, while one with a file in it stays. After a third release, no kept tree
  has the folder either.

**2. A rollout with many failures takes minutes, if stores.csv has a column such as a serial
number.** Take 3,000 empty stores, with the header `store,till,serial,covers` and the rows
`s{i},T{i % 7},N{i},`, a release of one file, and this check, which fails in 580 of them:

    case $WAVES_STORE in s*[0-9][0-9][37]) exit 1;; esac

- Right: a few seconds. The same fleet takes 4 s, in as many waves, when every check passes.
- Seen: 110 s, all of it the program's own CPU time. With two more columns of equipment it took
  31 s for 290 failures, and 183 s for 580.

**3. A local symbolic link loses its extended attributes.** Give a store a link that no release
has, set `trusted.x` on the link itself (`os.setxattr(…, follow_symlinks=False)` in Python), and
roll a release that passes.

- Right: the link keeps the attribute. NOTES.md says that local files keep theirs, and a link's
  SELinux label is such an attribute.
- Seen: the link has no attributes, and nothing is reported.

### For the owner to decide
Each of these is deliberate, or isn't ruled out, but could hurt a user.
1. **A sale written through a file that's held open is lost without a word.** Open a/sales while the
   store has release 1, roll 2, write to it, and roll 3: the sale is then nowhere in the fleet.
   README.md warns of it, but a till that's left running would do just that.
2. **`withdraw` accepts a misspelled line of local.txt that `roll` refuses.** With `price.conf`
   listed for `prices.conf`, it turned the store's edited prices back to the earlier release's, and
   exited with 0. The next trial deleted the only copy of the edit.
3. **A column that differs in every store turns off holds and halts.** In bug 2, each failure was
   blamed on its store's serial number, so all 3,000 stores were tried and 580 failed.
4. **A hold is easily lifted by accident.** In README.md's example, truro is given the bad release
   after `--skip york --skip hull`, or once its row says `mettler`. Renaming york and hull, in
   stores.csv and stores/, forgets their failures, and york is given the release again.
5. **Withdrawing a first release forgets which files were the store's own.** With store.conf taken
   out of local.txt, the next release is blocked, as it should be. After a withdrawal to `unknown`,
   the same release replaces store.conf, which is left in original-2.
6. **A store can go back to a version that was withdrawn from the whole chain.** With every store on
   2.5, `withdraw` of 2.4 chooses none, and exits with 0. Withdrawing 2.5 then puts 2.4 back.
7. **A file's append-only flag (`chattr +a`) is dropped by a release.** The replaced tree then can't
   be deleted, so two releases later the store can neither go forward nor back
   (`previous: access is denied`) until the flag is cleared there by hand.
8. **A sparse file is filled in.** An empty one of 1 GB took 1 GB after a release, so a large one
   could fill the stores' disk.
9. **A pilot can be left for the next run,** as NOTES.md's third open question says. It was rare in
   the drawn fleets (2 runs in 10,800), and the report doesn't say why the pilot is `waiting`.
