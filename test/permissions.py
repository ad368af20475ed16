#!/usr/bin/env python3
"""Runs the built program, $PROGRAM, into empty folders that have POSIX ACLs.

The report has to get the permissions of a file that's written by hand in a folder just like it. A
folder that's changed while the report is being written has to stay as it was set.
"""
import errno
import glob
import itertools
import os
import shutil
import signal
import struct
import subprocess
import sys

ACCESS, DEFAULT = "system.posix_acl_access", "system.posix_acl_default"
NO_ID = 2**32 - 1

if not hasattr(os, "setxattr"):
    print("skipped: this system has no POSIX ACLs")
    sys.exit()


def acl(reader_tag, reader):
    """Returns Linux's form of an ACL that lets in the owner and one reader, and nobody else."""
    entries = [(1, 7, NO_ID), (reader_tag, 5, reader), (4, 0, NO_ID), (16, 5, NO_ID), (32, 0, NO_ID)]
    return struct.pack("<I", 2) + b"".join(struct.pack("<HHI", *each) for each in sorted(entries))


def make_folder(path, acls):
    """Makes a folder with just these ACLs, whatever it would inherit."""
    os.mkdir(path)
    for name in {ACCESS, DEFAULT} & set(os.listxattr(path)):
        os.removexattr(path, name)
    os.chmod(path, 0o750)
    for name, value in acls.items():
        os.setxattr(path, name, value)


def permissions_of(path):
    stat = os.stat(path)
    acls = {name: os.getxattr(path, name) for name in {ACCESS, DEFAULT} & set(os.listxattr(path))}
    return oct(stat.st_mode), stat.st_gid, acls


def command(claims, out):
    return [os.environ["PROGRAM"], claims, "payments", "--out", out,
            "--claims-pattern", "x" * 32, "--payments-pattern", "x" * 32]


for_user, for_group = acl(2, os.getuid()), acl(8, os.getgid())
try:
    make_folder("probe", {ACCESS: for_user})
except OSError as error:
    if error.errno != errno.ENOTSUP:
        raise
    print("skipped: this disk has no POSIX ACLs")
    sys.exit()

for name in ("claims", "payments"):
    with open(name, "w") as file:
        print(bytes(range(16)).hex(), file=file)

of_parent = [{}, {DEFAULT: for_group}]
of_folder = [{}, {ACCESS: for_user}, {DEFAULT: for_user}, {ACCESS: for_user, DEFAULT: for_user}]
for n, (inherited, own) in enumerate(itertools.product(of_parent, of_folder)):
    parent, by_hand, out = f"case{n}", f"case{n}/by_hand", f"case{n}/out"
    make_folder(parent, inherited)
    make_folder(by_hand, own)
    open(f"{by_hand}/matches.csv", "w").close()
    make_folder(out, own)
    subprocess.run(command("claims", out), check=True, stdout=subprocess.DEVNULL)
    for name in (".", "matches.csv"):
        got, expected = permissions_of(f"{out}/{name}"), permissions_of(f"{by_hand}/{name}")
        assert got == expected, f"{out}/{name} has {got}, and not {expected}"


def stopped_while_writing(parent):
    """Returns a run that's stopped before its last file, and its folder. It may take a few tries."""
    for attempt in range(20):
        out, tree = f"{parent}/out{attempt}", f"{parent}/.partial-tree-of-out{attempt}/.partial-tree-*"
        make_folder(out, {ACCESS: for_user})
        run = subprocess.Popen(command("many", out), stdout=subprocess.PIPE, stderr=subprocess.PIPE)
        while run.poll() is None and not glob.glob(f"{tree}/matches.csv"):
            pass
        if run.poll() is None:
            os.kill(run.pid, signal.SIGSTOP)
            os.waitid(os.P_PID, run.pid, os.WSTOPPED | os.WEXITED | os.WNOWAIT)
            if not glob.glob(f"{tree}/summary.txt") and not os.listdir(out):
                return run, out
        run.kill()
        run.communicate()
    sys.exit("no run was caught while it was writing")


def make_again(path):
    """A real disk may give the new folder the old one's number, so that nothing looks different."""
    os.rmdir(path)
    make_folder(path, {ACCESS: for_user})


with open("many", "w") as file:
    file.write(f"{bytes(range(16)).hex()}\n" * 1_000_000)

changes = {
    "mode": lambda path: os.chmod(path, 0o700),
    "other-reader": lambda path: os.setxattr(path, ACCESS, for_group),
    "no-reader": lambda path: os.removexattr(path, ACCESS),
    "default-acl": lambda path: os.setxattr(path, DEFAULT, for_group),
    "made-again": make_again,
}
for name, change in changes.items():
    make_folder(name, {})
    run, out = stopped_while_writing(name)
    try:
        change(out)
        expected = permissions_of(out)
    finally:
        run.send_signal(signal.SIGCONT)
    printed, message = run.communicate()
    assert (run.returncode, printed) == (3, b""), f"{name}: exit code {run.returncode}"
    assert b"changed" in message, message
    assert permissions_of(out) == expected and not os.listdir(out), name


if os.geteuid() != 0 or not shutil.which("setpriv"):
    print("skipped the runs without privileges: it takes root and setpriv to set them up")
    sys.exit()

UNPRIVILEGED = ["setpriv", "--bounding-set=-all", "--inh-caps=-all"]
AUDITORS = 1234

# A folder inherits its group, and the set-group-ID bit, from one for a group that the user isn't in.
make_folder("drop", {})
os.chown("drop", -1, AUDITORS)
os.chmod("drop", 0o2750)
os.umask(0o027)
os.mkdir("drop/report")
subprocess.run(UNPRIVILEGED + command("claims", "drop/report"), check=True, stdout=subprocess.DEVNULL)
assert permissions_of("drop/report") == ("0o42750", AUDITORS, {}), permissions_of("drop/report")
assert permissions_of("drop/report/matches.csv") == ("0o100640", AUDITORS, {})

# Whatever the folder and its parent, a run is refused, or gives what writing by hand would.
of_parent = [(0o755, os.getgid()), (0o2750, AUDITORS), (0o2755, AUDITORS + 1)]
modes = [special | usual for special in (0, 0o1000, 0o2000) for usual in (0o700, 0o750, 0o755, 0o775)]
cases = itertools.product(of_parent, modes, (os.getgid(), AUDITORS), of_folder, (0o002, 0o027))
for n, ((parent_mode, parent_group), mode, group, own, umask) in enumerate(cases):
    parent, by_hand, out = f"plain{n}", f"plain{n}/by_hand", f"plain{n}/out"
    for path, acls, its_mode, its_group in (
        (parent, {}, parent_mode, parent_group), (by_hand, own, mode, group), (out, own, mode, group)
    ):
        make_folder(path, acls)
        os.chown(path, -1, its_group)
        os.chmod(path, its_mode)

    os.umask(umask)
    open(f"{by_hand}/matches.csv", "w").close()
    before = permissions_of(out), os.stat(out).st_ino
    code = subprocess.run(UNPRIVILEGED + command("claims", out), capture_output=True).returncode
    case = f"{out}, with {before[0]} and umask {umask:o}"

    # A group with just everyone's rights, and which no file inherits, lets in nobody new.
    is_group_idle = not mode & 0o2000 and mode >> 3 & 7 == mode & 7 and ACCESS not in own
    if code == 3 and group == AUDITORS and not is_group_idle:
        assert (permissions_of(out), os.stat(out).st_ino) == before and not os.listdir(out), case
        continue

    assert code == 0, f"{case}: exit code {code}"
    assert permissions_of(f"{out}/matches.csv") == permissions_of(f"{by_hand}/matches.csv"), case
    got, expected = permissions_of(out), permissions_of(by_hand)
    assert got == expected or is_group_idle and got[::2] == expected[::2], f"{case}, has {got}"
