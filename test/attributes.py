#!/usr/bin/env python3
# Tries the built program, $PROGRAM, on a real disk with ACLs, which a simulated one doesn't hand
# down to new files. It runs in an empty folder.
import os
import struct
import subprocess
from pathlib import Path

ACCESS, DEFAULT = "system.posix_acl_access", "system.posix_acl_default"


def acl_for(user):
    """What `setfacl -m u:USER:rwx` leaves on a folder of mode 750."""
    entries = [(1, 7, -1), (2, 7, user), (4, 5, -1), (16, 7, -1), (32, 0, -1)]
    return struct.pack("<I", 2) + b"".join(struct.pack("<HHi", *entry) for entry in entries)


store = Path("fleet/stores/a")
store.mkdir(parents=True)
Path("fleet/stores.csv").write_text("store,covers\na,\n")
Path("1.0").mkdir()
(store / "sales").touch(0o640)

os.setxattr("fleet", DEFAULT, acl_for(1234))
subprocess.run([os.environ["PROGRAM"], "roll", "fleet", "1.0", "--check", "true"], check=True)
assert ACCESS not in os.listxattr(store / "sales"), "user 1234 can now read the sales"
