#!/usr/bin/env python3
# Tries the built program, $PROGRAM, on a real disk with ACLs, which a simulated one doesn't hand
# down to new files. It runs in an empty folder.
import os
import subprocess
from pathlib import Path

from helpers import ACCESS, DEFAULT, access_to, pack_acl


def acl_for(user):
    """What `setfacl -m u:USER:rwx` leaves on a folder of mode 750."""
    return pack_acl(user=(user, 7), group=5, mask=7, other=0)


store = Path("fleet/stores/a")
store.mkdir(parents=True)
Path("fleet/stores.csv").write_text("store,covers\na,\n")
Path("1.0").mkdir()
Path("1.0/key").touch(0o640)

# A folder for each choice of attributes, with a file that has those that a file can.
choices = [(ACCESS, acl_for(5)), (DEFAULT, acl_for(6)), ("user.till", b"7")]
for number in range(2 ** len(choices)):
    folder = store / str(number)
    folder.mkdir(0o750)
    (folder / "sales").touch(0o640)
    for at, (name, value) in enumerate(choices):
        if number >> at & 1:
            os.setxattr(folder, name, value)
            if name != DEFAULT:
                os.setxattr(folder / "sales", name, value)

before = {path: access_to(path) for path in [store, *store.rglob("*")]}
os.setxattr("fleet", DEFAULT, acl_for(1234))
subprocess.run([os.environ["PROGRAM"], "roll", "fleet", "1.0", "--check", "true"], check=True)
changed = [path for path in before if access_to(path) != before[path]]
assert not changed, f"{len(changed)} of {len(before)} local entries changed, such as {changed[0]}"
assert access_to(store / "key") == access_to(Path("1.0/key")), "the release's key has an ACL"
