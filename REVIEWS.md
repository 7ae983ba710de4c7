# Reviews

## 2027-01-09, of e9bb30f
Three bugs, none of which loses a file's contents or breaks a rule of SPEC.md. All of this was seen
in the built program, run as root on ext4.

### What was tried
- 3,600 drawn fleets, three runs each, with pilots, partners and faults of one to three pieces of
  equipment. Partners, large waves, the pilots' order, exit codes, `status` and `plan` were right.
- 2,700 drawn histories of releases, withdrawals, hand edits and changes to local.txt, with paths
  that turn between file, folder and link. No local file was lost, and each failed check left the
  tree as it was.
- Odd stores.csv files; odd names for stores, versions and files, including ones that aren't UTF-8;
  odd times, owners and modes; pipes, hard links, 1,200 levels of folders, and a fleet behind links.
- A kill, a pause past `--timeout` and `nohup`; checks that can't start or leave a daemon behind;
  `status` in a loop during rollouts and withdrawals; running out of open files; 3,000 stores; and a
  store of 100,000 files.
- Not tried: mounts, a full disk, power cuts, and any user but root. From reading the code, a bind
  mount from the same disk may not be noticed as "a mount in it", so that's worth a try.

### Bugs, worst first
**1. A release removes a store's own empty folder, if the release before it had that folder too.**

    mkdir -p f/stores/a/spool 1/spool 2
    printf 'store,till,covers\na,X,\n' > f/stores.csv
    chown 12:12 f/stores/a/spool
    echo r > 1/spool/README; echo 1 > 1/till; echo 2 > 2/till
    waves roll f 1 --check /bin/true
    waves roll f 2 --check /bin/true

- Right: a/spool is still there, and belongs to user 12. The store had it before any release, so
  release 1 didn't bring it, which makes it local (NOTES.md, Files, and rule 4). Withdrawing 1
  leaves it in place, and so does going straight to release 2.
- Seen: a/spool is gone, and the report says `passed`. So a spool that happens to be empty on
  release night is removed, while one with a file in it stays. After a third release, no kept tree
  has the folder either.

**2. A rollout with many failures takes minutes, if stores.csv has a column such as a serial
number.** Take 3,000 empty stores, with the header `store,till,serial,covers` and the rows
`s{i},T{i % 7},N{i},`, a release of one file, and this check, which fails in 580 of them:

    case $WAVES_STORE in s*[0-9][0-9][37]) exit 1;; esac

- Right: a few seconds. The same fleet takes 4 s, in as many waves, when every check passes.
- Seen: 110 s, all of it the program's own CPU time. With two more columns of equipment it took
  31 s for 290 failures, and 183 s for 580.

**3. A local symbolic link loses its extended attributes.** Give a store a link that no release
has, set `trusted.x` on the link itself (`os.setxattr(…, follow_symlinks=False)` in Python), and
roll a release that passes.

- Right: the link keeps the attribute. NOTES.md says that local files keep theirs, and a link's
  SELinux label is such an attribute.
- Seen: the link has no attributes, and nothing is reported.

### For the owner to decide
Each of these is deliberate, or isn't ruled out, but could hurt a user.
1. **A sale written through a file that's held open is lost without a word.** Open a/sales while the
   store has release 1, roll 2, write to it, and roll 3: the sale is then nowhere in the fleet.
   README.md warns of it, but a till that's left running would do just that.
2. **`withdraw` accepts a misspelled line of local.txt that `roll` refuses.** With `price.conf`
   listed for `prices.conf`, it turned the store's edited prices back to the earlier release's, and
   exited with 0. The next trial deleted the only copy of the edit.
3. **A column that differs in every store turns off holds and halts.** In bug 2, each failure was
   blamed on its store's serial number, so all 3,000 stores were tried and 580 failed.
4. **A hold is easily lifted by accident.** In README.md's example, truro is given the bad release
   after `--skip york --skip hull`, or once its row says `mettler`. Renaming york and hull, in
   stores.csv and stores/, forgets their failures, and york is given the release again.
5. **Withdrawing a first release forgets which files were the store's own.** With store.conf taken
   out of local.txt, the next release is blocked, as it should be. After a withdrawal to `unknown`,
   the same release replaces store.conf, which is left in original-2.
6. **A store can go back to a version that was withdrawn from the whole chain.** With every store on
   2.5, `withdraw` of 2.4 chooses none, and exits with 0. Withdrawing 2.5 then puts 2.4 back.
7. **A file's append-only flag (`chattr +a`) is dropped by a release.** The replaced tree then can't
   be deleted, so two releases later the store can neither go forward nor back
   (`previous: access is denied`) until the flag is cleared there by hand.
8. **A sparse file is filled in.** An empty one of 1 GB took 1 GB after a release, so a large one
   could fill the stores' disk.
9. **A pilot can be left for the next run,** as NOTES.md's third open question says. It was rare in
   the drawn fleets (2 runs in 10,800), and the report doesn't say why the pilot is `waiting`.

## 2027-01-09, a second look, of d2706e6
The code is the same as above, so those findings stand. Three more bugs, seen in the built program.
None destroys a file's contents or breaks a rule of SPEC.md, but the first takes sales out of a
store, and the other two open files to the wrong users.

### What was tried
- 7,155 runs with a full disk (once, or from then on), a read error or a kill injected by strace at
  one file operation after another, in first releases, later ones and withdrawals. After `recover`,
  the store always had a whole tree, the right version and the trial's sale (in place or rescued),
  and it could still go forward or back.
- A store that's trading during the run, and files that are renamed during the copy.
- Root without its capabilities, so that permissions apply: read-only trees, and checks that lock
  the store. Fleets that other users own; default ACLs, devices, set-ID files and file capabilities.
- Signals to the program alone and to all of its processes; a full or closed standard output;
  running from inside a store; extreme options; and repeated or empty headings in stores.csv.
- `plan` of 20,000 stores, 1,000 stores with ten kinds of equipment, a local.txt of 10,000 lines,
  and a short `--timeout` while a store of 200,000 files is being copied.
- Still not tried: mounts, a disk that's really full, power cuts, and running as another user.

### Bugs, worst first
Each starts from this fleet. The receipts make the run slow enough to watch, and bug 3 needs none.

    mkdir -p f/stores/a/receipts 1; echo 1 > 1/till
    printf 'store,till,covers\na,X,\n' > f/stores.csv
    (cd f/stores/a; echo 0 > till; seq -f receipts/%g 20000 | xargs touch)

**1. A trading store that's "left as it was" runs the unchecked release for a moment, and the sales
of that moment leave the store.** This till holds no file open between sales:

    (i=0; until [ -e stop ]; do
      echo $((i+=1)) >> f/stores/a/sales; cat f/stores/a/till >> seen; sleep 0.05
    done) &
    sleep 0.2; waves roll f 1 --check /bin/true; touch stop

- Right: a/sales has every sale, and `seen` has only 0. The store had been changing for seconds
  while it was copied, and NOTES.md (Files) says that such a store is "blocked, and left as it was".
- Seen, in 3 runs of 3: `a was left as it was`, but the till saw release 1 three or four times, and
  as many sales are missing from the middle of a/sales. They're only in rescued/1/sales, after an
  older copy of the file. The report does name that folder. Each new try takes out more sales and
  keeps another whole tree. `withdraw` also puts its tree in and takes it out again in that way.

**2. Whoever can rename files in a store can read one that only root may read.** Give the store's
folder to user 1000, with a key of root's in it, and swap two names once the copy has begun. The
three `mv`s need no more than that user's right to write to the folder.

    (cd f/stores/a; echo secret > key; chmod 600 key; echo x > user.txt; chown 1000 . user.txt)
    waves roll f 1 --check /bin/true &
    until [ -d f/.waves/stores/a/spare ]; do sleep 0.01; done
    (cd f/stores/a; mv key t; mv user.txt key; mv t user.txt)

- Right: the key is only ever in a file of root's with mode 600. NOTES.md says that local files keep
  their owner and mode.
- Seen, by opening a/user.txt in a loop (as root), in 2 runs of 3: for 0.2 s it held `secret`,
  belonged to user 1000 and had mode 644. The store was then reported as `left as it was`.

**3. A release's files take the default ACL of the fleet's folder, even in a store that has none.**
Before the first run, give f alone a default ACL with `user:1111:rwx`, as `setfacl -d -m` does. Add
1/key with mode 640, give 1/till mode 775, and roll 1.

- Right: user 1111 can't read a/key or write a/till. Neither the release, stores/ nor the store
  grants that, and NOTES.md says that the release's files keep their permissions.
- Seen: both have an ACL with `user:1111:rwx`, so that user may read the key and rewrite the till.
  If the store has a default ACL of its own, the files still get the fleet's, and not the store's.

### For the owner to decide
1. **A store that keeps trading can be neither released to nor taken back,** since any write during
   the copy blocks it. README.md only says to stop the programs that hold files open.
2. **A release can't make a folder private.** With keys/ at mode 755 in release 1 and 700 in release
   2, it stays 755, and the file of mode 644 that release 2 puts there is open to all.
3. **A release's file capabilities are dropped,** such as `cap_net_bind_service`, and nothing says
   so. A check that runs as root wouldn't notice.
4. **A local file that's hard-linked from outside its store is cut loose.** With one price list
   linked into every store, updates to it silently stop reaching them after a release.
5. **Having no scale isn't a difference that early waves cover.** With 28 of 40 stores' cells empty,
   they were first tried in a wave of 24. Eight failed at once, and no cause was found.
6. **A fault that has nothing to do with equipment can go a long way.** With 1,000 stores, ten kinds
   of equipment and a check that fails in 30% of them, 122 failed before the halt, and 66 causes
   were named.
7. **A fleet that's copied while a store is `unchecked` is stuck,** as one restored from a backup
   would be. In the `cp -a` copy, `recover`, `roll --skip` of that store and `withdraw` from another
   store all exit with 2, though both trees are there. README.md gives no way out.
8. **A line that's added to local.txt during a run protects nothing in that run.** A store in a
   later wave had its edited file replaced, and passed.
9. **A check's child can outlive a kill, and write to the tree that was put back.** That takes a
   `kill -9` of the program's helper process too, which `pidof` lists if it's given the full path.
