#!/usr/bin/env python3
"""Replaces a set on a real disk, which can have access lists, and looks at who may read it."""
import errno
import os
import struct

from auditing.designs import house
from auditing.program import run_program


def modes_after_run(design, names):
    assert run_program(design).returncode == 0
    return [os.stat("set/" + name).st_mode & 0o777 for name in names]


def share_with_one_user(path, own, shared):
    """Does what `chmod go=` and `setfacl -m u:50:r` do. The mode shows `shared` for the group."""
    rights = {1: own, 2: shared, 4: 0, 16: shared, 32: 0}  # owner, user, group, mask and others
    entries = [struct.pack("<HHi", tag, rights[tag], 50 if tag == 2 else -1) for tag in rights]
    os.setxattr(path, "system.posix_acl_access", struct.pack("<I", 2) + b"".join(entries))


os.umask(0o022)
design = house()
assert modes_after_run(design, [".", "all.html"]) == [0o755, 0o644]

os.chmod("set", 0o700)
os.chmod("set/all.html", 0o600)
os.chmod("set/parts.csv", 0o640)
design["faces"] *= 2
assert modes_after_run(design, [".", "all.html", "parts.csv", "wiring.svg", "roof-3.svg"]) == [
    0o700, 0o600, 0o640, 0o644, 0o600]

try:
    share_with_one_user("set/wiring.svg", 6, 4)
except OSError as error:
    assert error.errno == errno.ENOTSUP, error
    print("This disk has no access lists, so they weren't tried.")
else:
    assert modes_after_run(design, ["wiring.svg", "parts.svg"]) == [0o600, 0o644]
    share_with_one_user("set", 7, 5)
    assert modes_after_run(design, ["parts.csv", "parts.svg"]) == [0o600, 0o600]
