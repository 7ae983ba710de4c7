#!/usr/bin/env python3
# Rolls out a release whose entries have ACLs of their own, with the built program, $PROGRAM, on a
# real disk. The copies have none, and must let nobody do more. It runs in an empty folder.
import itertools
import os
import subprocess
from pathlib import Path

from helpers import ACCESS, pack_acl

store = Path("fleet/stores/a")
store.mkdir(parents=True)
Path("fleet/stores.csv").write_text("store,covers\na,\n")
Path("1").mkdir()

# The rights of user 5, the owning group, group 6, the mask and everyone else.
acls = list(itertools.product([0, 4, 5, 7], repeat=5))
for user, group, named_group, mask, other in acls:
    acl = pack_acl(
        user=(5, user), group=group, named_group=(6, named_group), mask=mask, other=other
    )
    for kind, make in [("file", Path.touch), ("folder", Path.mkdir)]:
        path = Path(f"1/{kind}{user}{group}{named_group}{mask}{other}")
        make(path)
        os.setxattr(path, ACCESS, acl)

subprocess.run([os.environ["PROGRAM"], "roll", "fleet", "1", "--check", "true"], check=True)

for (user, group, named_group, mask, other), kind in itertools.product(acls, ["file", "folder"]):
    # What the release lets each kind of user do. A mode only tells the owning group from the rest.
    members = [user & mask, group & mask, (group | named_group) & mask]
    outsiders = [user & mask, named_group & mask, other]
    widest = 0o700
    for right in [1, 2, 4]:
        widest |= right << 3 if all(rights & right for rights in members) else 0
        widest |= right if all(rights & right for rights in outsiders) else 0

    path = store / f"{kind}{user}{group}{named_group}{mask}{other}"
    mode = path.stat().st_mode & 0o7777
    assert mode == widest, f"{path.name} has mode {mode:o}, and not {widest:o}"
    assert not any("posix_acl" in name for name in os.listxattr(path)), f"{path.name} has an ACL"
