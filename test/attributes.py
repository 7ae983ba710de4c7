#!/usr/bin/env python3
# Tries the built program, $PROGRAM, on a real disk with ACLs, which a simulated one doesn't hand
# down to new files. It runs in an empty folder.
import os
import struct
import subprocess
from pathlib import Path

ACCESS, DEFAULT = "system.posix_acl_access", "system.posix_acl_default"


def acl_for(user):
    """What `setfacl -m u:USER:rwx` leaves on a folder of mode 750."""
    entries = [(1, 7, -1), (2, 7, user), (4, 5, -1), (16, 7, -1), (32, 0, -1)]
    return struct.pack("<I", 2) + b"".join(struct.pack("<HHi", *entry) for entry in entries)


def describe(path):
    """All that says who may use it, and its other attributes."""
    found = path.stat()
    attributes = {name: os.getxattr(path, name) for name in os.listxattr(path)}
    return found.st_mode, found.st_uid, found.st_gid, attributes


store = Path("fleet/stores/a")
store.mkdir(parents=True)
Path("fleet/stores.csv").write_text("store,covers\na,\n")
Path("1.0").mkdir()
Path("1.0/key").touch(0o640)

# A folder for each choice of attributes, with a file that has those that a file can.
choices = [(ACCESS, acl_for(5)), (DEFAULT, acl_for(6)), ("user.till", b"7")]
for number in range(2 ** len(choices)):
    folder = store / str(number)
    folder.mkdir(0o750)
    (folder / "sales").touch(0o640)
    for at, (name, value) in enumerate(choices):
        if number >> at & 1:
            os.setxattr(folder, name, value)
            if name != DEFAULT:
                os.setxattr(folder / "sales", name, value)

before = {path: describe(path) for path in [store, *store.rglob("*")]}
os.setxattr("fleet", DEFAULT, acl_for(1234))
subprocess.run([os.environ["PROGRAM"], "roll", "fleet", "1.0", "--check", "true"], check=True)
changed = [path for path in before if describe(path) != before[path]]
assert not changed, f"{len(changed)} of {len(before)} local entries changed, such as {changed[0]}"
assert describe(store / "key") == describe(Path("1.0/key")), "the release's key has an ACL"
