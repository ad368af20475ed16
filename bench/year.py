#!/usr/bin/env python3
"""Times builds on a large insurer's year: bench/year.py FOLDER PROGRAM...

The exports, 1.4 GB in all, are written to FOLDER once and kept. The builds take turns, and all have
to write the same report.
"""
import itertools
import multiprocessing
import os
import random
import shutil
import statistics
import subprocess
import sys
import time
import uuid

LINES = 10_000_000
RUNS = 5
rng = random.Random(1)


def random_ids():
    while True:
        yield rng.randbytes(16)


def counting_ids():
    shared = rng.randbytes(12)
    for n in itertools.count():
        yield n.to_bytes(4, "big") + shared


def write_export(path, ids, show, line_break):
    used = 0
    with open(path, "w", newline="") as file:
        for _ in range(LINES):
            is_duplicate = used > 0 and rng.random() < 1 / 200
            text = show(uuid.UUID(bytes=ids[rng.randrange(used) if is_duplicate else used]))
            used += not is_duplicate
            if rng.random() < 1 / 1000:
                at = rng.randrange(len(text))
                text = text[:at] + rng.choice(["", "g"]) + text[at + 1:]
            file.write(text + line_break)


def write_exports(stem, source):
    fresh = source()
    ids = list(itertools.islice(fresh, LINES))
    write_export(f"{stem}.claims", ids, str, "\n")
    ids = [next(fresh) if rng.random() < 0.04 else id for id in ids]
    rng.shuffle(ids)
    write_export(f"{stem}.payments", ids, lambda id: id.bytes_le.hex().upper(), "\r\n")


def run(program, stem, out):
    """Returns the seconds and the peak megabytes of one run."""
    shutil.rmtree(out, ignore_errors=True)
    os.sync()
    start = time.monotonic()
    child = subprocess.Popen(
        [program, f"{stem}.claims", f"{stem}.payments", "--out", out,
         "--claims-pattern", "xxxxxxxx-xxxx-xxxx-xxxx-xxxxxxxxxxxx", "--payments-pattern", "X" * 32],
        stdout=subprocess.DEVNULL,
    )
    _, status, usage = os.wait4(child.pid, 0)
    assert status == 0
    return time.monotonic() - start, usage.ru_maxrss // 1024


if __name__ == "__main__":
    folder, *programs = sys.argv[1:]
    for source in (random_ids, counting_ids):
        stem = f"{folder}/{source.__name__}"
        if not os.path.exists(f"{stem}.payments"):
            # A child's peak memory starts at its parent's, so this process has to stay small.
            writer = multiprocessing.Process(target=write_exports, args=(stem, source))
            writer.start()
            writer.join()

        outs = [f"{folder}/report{n}" for n in range(len(programs))]
        rounds = [[run(program, stem, out) for program, out in zip(programs, outs)] for _ in range(RUNS)]
        for program, out, runs in zip(programs, outs, zip(*rounds)):
            subprocess.run(["diff", "-rq", outs[0], out], check=True)
            seconds, megabytes = map(statistics.median, zip(*runs))
            print(f"{source.__name__}: {program}: {seconds:.2f} s, {megabytes} MB")
