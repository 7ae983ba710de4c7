# What the Python scripts share. It has no #! line, so it isn't run as a test.
import os
import struct

ACCESS, DEFAULT = "system.posix_acl_access", "system.posix_acl_default"


def pack_acl(*, user, group, mask, other, named_group=None):
    """An ACL as Linux stores it, under which the owner may do anything.

    `user` and `named_group` are each an ID and its rights. The rest are just rights.
    """
    nobody = -1
    entries = [(1, nobody, 7), (2, *user), (4, nobody, group)]
    entries += [(8, *named_group)] if named_group else []
    entries += [(16, nobody, mask), (32, nobody, other)]
    packed = [struct.pack("<HHi", tag, rights, who) for tag, who, rights in entries]
    return struct.pack("<I", 2) + b"".join(packed)


def access_to(path):
    """All that says who may use an entry, and its other attributes."""
    found = path.lstat()
    names = [] if path.is_symlink() else os.listxattr(path)
    attributes = {name: os.getxattr(path, name) for name in names}
    return found.st_mode, found.st_uid, found.st_gid, attributes
