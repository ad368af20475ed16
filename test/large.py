#!/usr/bin/env python3
"""Runs the built program, $PROGRAM, on large exports, and checks every row that it writes.

Python's uuid module says how a GUID is printed, so the expected answer owes nothing to the catalog.
An argument sets the number of claims.
"""
import os
import random
import subprocess
import sys
import time
import uuid

COUNT = int(sys.argv[1]) if len(sys.argv) > 1 else 300_000
GUID = "reverse 1-4 5-6 7-8"
rng = random.Random(1)


def random_ids():
    while True:
        yield rng.randbytes(16)


def counting_ids():
    for n in range(sys.maxsize):
        yield (0x0123456789ABCDEF1122334400000000 + n).to_bytes(16, "big")


def anagram_ids():
    """Yields the same bytes in different orders."""
    while True:
        yield bytes(rng.sample(range(16), 16))


def serial_ids():
    """Yields small numbers, which tie under each arrangement that only moves their zeros."""
    for n in range(1, sys.maxsize):
        yield n.to_bytes(16, "big")


def write_export(name, ids, show):
    """Writes the ids with some damage, and returns the rows that should be listed for it."""
    first_lines, malformed, duplicates = {}, [], []
    with open(name, "w") as file:
        for number, id in enumerate(ids + rng.sample(ids, COUNT // 100), 1):
            text = show(uuid.UUID(bytes=id))
            if number % 997 == 0:
                at = rng.randrange(len(text))
                text = text[:at] + "g" + text[at + 1:]
                malformed.append(f"{name},{number},{text}")
            elif id in first_lines:
                duplicates.append(f"{name},{number},{text},{first_lines[id][0]}")
            else:
                first_lines[id] = (number, text)
            print(text, file=file)

    rows = {id: f"{number},{text}" for id, (number, text) in first_lines.items()}
    return rows, malformed, duplicates


def check(source, options=(), listed_first=GUID):
    ids = [id for id, _ in zip(source(), range(COUNT + COUNT // 10))]
    paid = ids[COUNT // 10:]
    rng.shuffle(paid)
    claims, claims_malformed, claims_duplicates = write_export("claims", ids[:COUNT], str)
    payments, payments_malformed, payments_duplicates = write_export(
        "payments", paid, lambda id: id.bytes_le.hex().upper()
    )

    folder = source.__name__
    start = time.monotonic()
    subprocess.run(
        [os.environ["PROGRAM"], "claims", "payments", "--out", folder, *options,
         "--claims-pattern", "xxxxxxxx-xxxx-xxxx-xxxx-xxxxxxxxxxxx", "--payments-pattern", "X" * 32],
        check=True,
        stdout=subprocess.DEVNULL,
    )
    print(f"{folder}: {COUNT:,} claims in {time.monotonic() - start:.2f} s")

    def rows_of(name):
        with open(f"{folder}/{name}.csv") as file:
            return file.read().splitlines()[1:]

    matches = [f"{row},{payments[id]}" for id, row in claims.items() if id in payments]
    assert rows_of("arrangements")[0] == f"{listed_first},{len(matches)}"
    assert rows_of("matches") == matches
    assert rows_of("unmatched-claims") == [row for id, row in claims.items() if id not in payments]
    assert rows_of("unmatched-payments") == [row for id, row in payments.items() if id not in claims]
    assert rows_of("malformed") == claims_malformed + payments_malformed
    assert rows_of("duplicates") == claims_duplicates + payments_duplicates


for source in (random_ids, counting_ids, anagram_ids):
    check(source)

check(serial_ids, ["--settle-tie", GUID], listed_first="unchanged")
