#!/usr/bin/env python3
# Tries the built program, $PROGRAM, on a real disk, in fleets whose folders hand access down to new
# files, which a simulated disk doesn't do. It runs in an empty folder.
import itertools
import os
import subprocess
from pathlib import Path

from helpers import DEFAULT, access_to, pack_acl

OTHER_GROUP = 1234 if os.geteuid() == 0 else os.getegid()


def hand_down_acl(folder):
    """As `setfacl -d -m u:1111:rwx` does."""
    os.setxattr(folder, DEFAULT, pack_acl(user=(1111, 7), group=5, mask=7, other=5))


def hand_down_group(folder):
    os.chown(folder, -1, OTHER_GROUP)
    folder.chmod(0o2755)


def describe(top):
    """All that says who may use each entry of a tree."""
    return {str(path.relative_to(top)): access_to(path) for path in [top, *top.rglob("*")]}


def make_tree(top, files):
    for name, mode in files.items():
        (top / name).parent.mkdir(parents=True, exist_ok=True)
        (top / name).touch()
        (top / name).chmod(mode)


def expect_after(command, fleet, version, expected):
    words = [os.environ["PROGRAM"], command, fleet, version, "--check", "true"]
    subprocess.run(words, check=True, stdout=subprocess.DEVNULL)
    found = describe(fleet / "stores/a")
    wrong = sorted(path for path in found | expected if found.get(path) != expected.get(path))
    assert not wrong, f"{command} {fleet} {version} left the wrong access to {wrong}"


make_tree(Path("1"), {"key": 0o640, "bin/till": 0o775, "data/prices": 0o640})
make_tree(Path("2"), {"key": 0o640, "lib/new/till": 0o775, "data/new/prices": 0o660})
Path("1/run").symlink_to("bin/till")

# Each of these folders hands something down, from the start or once the first release is in.
places = [".", "stores", "stores/a", "stores/a/data", ".waves", ".waves/stores/a"]
kinds = [hand_down_acl, hand_down_group]
for hand_down, place, is_late in itertools.product(kinds, places, [0, 1]):
    if place.startswith(".waves") and not is_late:
        continue

    fleet = Path(f"{hand_down.__name__} {place.replace('/', '-')} {is_late}")
    store = fleet / "stores/a"
    make_tree(store, {"data/sales": 0o640})
    (fleet / "stores.csv").write_text("store,covers\na,\n")
    own = list(describe(store))

    def store_with(version):
        """The store's own entries as they are now, and the release's as it has them."""
        return describe(Path(version)) | {path: describe(store)[path] for path in own}

    if not is_late:
        hand_down(fleet / place)
    expect_after("roll", fleet, "1", store_with("1"))
    if is_late:
        hand_down(fleet / place)
    expect_after("roll", fleet, "2", store_with("2"))
    expect_after("withdraw", fleet, "2", store_with("1"))

# If the store's folder hands down the same group as the fleet's, the release's files do get it.
fleet = Path("one group")
fleet.mkdir()
hand_down_group(fleet)
make_tree(fleet / "stores/a", {"sales": 0o640})
(fleet / "stores.csv").write_text("store,covers\na,\n")
released = describe(Path("1")).items()
in_group = {path: (mode, user, OTHER_GROUP, {}) for path, (mode, user, _, _) in released}
expect_after("roll", fleet, "1", in_group | describe(fleet / "stores/a"))
