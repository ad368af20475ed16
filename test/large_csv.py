#!/usr/bin/env python3
"""Runs the built program, $PROGRAM, on large CSV exports, and checks every row that it writes.

Python's csv module writes the exports and reads the report. A record takes about 100 bytes, and an
argument sets how many each export has.
"""
import csv
import io
import itertools
import os
import random
import subprocess
import sys
import time
import uuid

COUNT = int(sys.argv[1]) if len(sys.argv) > 1 else 300_000
DASHED = "xxxxxxxx-xxxx-xxxx-xxxx-xxxxxxxxxxxx"

# The exports are in Latin-1, so neither this name nor some of the values are UTF-8.
AMOUNT = "montant réglé"
KEEP = [AMOUNT, "provider"]
PROVIDERS = ["Mercy Clinic", "Northside, Inc.", 'The "Elm"', "Hôtel-Dieu", "a\r\nb", "c\r", "=1+1", ""]
NOTES = ["", "seen", '2" gauze', "called,\nresent", '"\n"']

# This spans several of the program's pieces, and each of its lines looks like a record.
LONG = f"Decoy,Clinic,{uuid.UUID(int=1)},1.00,\n" * 20_000

rng = random.Random(1)
csv.field_size_limit(len(LONG))


def write_export(name, ids, show):
    """Writes the ids with some damage, and returns the rows that should be listed for it."""
    firsts, malformed, duplicates = {}, [], []
    buffer = io.StringIO()
    writer = csv.writer(buffer)
    line = 2
    with open(name, "w", encoding="latin-1", newline="") as file:
        csv.writer(file).writerow(["patient", "provider", "id", AMOUNT, "note"])
        for n, id in enumerate(ids, 1):
            id = ids[rng.randrange(n)] if n % 101 == 0 else id
            text, amount = show(uuid.UUID(bytes=id)), f"{n - 1000}.50"
            provider = LONG if n == COUNT // 2 else rng.choice(PROVIDERS)
            note = LONG if n == COUNT // 3 else rng.choice(NOTES)
            fields = [f"Lastname, Firstname {n:09}", provider, text, amount, note]
            kept = (amount, provider, "", "") if name == "claims" else ("", "", amount, provider)
            if n % 997 == 0:
                fields[2] += "\n"
                malformed.append((name, str(line), text + r"\x0a", *kept))
            elif n % 991 == 0:
                fields.insert(0, "Ms")
                malformed.append((name, str(line), "(6 fields, not 5)", "", "", "", ""))
            elif id in firsts:
                duplicates.append((name, str(line), text, firsts[id][0], *kept))
            else:
                firsts[id] = (str(line), text, amount, provider)

            buffer.seek(0)
            buffer.truncate()
            writer.writerow(fields)
            line += buffer.getvalue().count("\n")
            file.write(buffer.getvalue())

    return firsts, malformed, duplicates


def run(claims_name, folder, **options):
    command = [os.environ["PROGRAM"], claims_name, "payments", "--out", folder,
               "--claims-pattern", DASHED, "--payments-pattern", "X" * 32]
    for export in ("claims", "payments"):
        command += [f"--{export}-column=id"] + [f"--{export}-keep={name}" for name in KEEP]
    return subprocess.run([word.encode("latin-1") if AMOUNT in word else word for word in command],
                          capture_output=True, **options)


def expect_rows(name, header, rows):
    with open(f"report/{name}.csv", encoding="latin-1", newline="") as file:
        for found, wanted in itertools.zip_longest(csv.reader(file), itertools.chain([header], rows)):
            assert found == list(wanted), (name, found, wanted)


ids = [rng.randbytes(16) for _ in range(COUNT + COUNT // 20)]
paid = ids[-COUNT:]
rng.shuffle(paid)
claims, claims_malformed, claims_duplicates = write_export("claims", ids[:COUNT], str)
payments, payments_malformed, payments_duplicates = write_export(
    "payments", paid, lambda id: id.bytes_le.hex().upper()
)

start = time.monotonic()
ran = run("claims", "report", check=True)
print(f"{COUNT:,} records in {time.monotonic() - start:.2f} s")
assert ran.stdout.startswith(f"claims: {COUNT:,} records, {len(claims_malformed):,} malformed".encode())

claim_headings = [f"claim:{name}" for name in KEEP]
payment_headings = [f"payment:{name}" for name in KEEP]
headings = claim_headings + payment_headings
pairs = ((row, payments[id]) for id, row in claims.items() if id in payments)
expect_rows("matches", ["claim_line", "claim_id", "payment_line", "payment_id"] + headings,
            (claim[:2] + payment[:2] + claim[2:] + payment[2:] for claim, payment in pairs))
expect_rows("unmatched-claims", ["line", "id"] + claim_headings,
            (row for id, row in claims.items() if id not in payments))
expect_rows("unmatched-payments", ["line", "id"] + payment_headings,
            (row for id, row in payments.items() if id not in claims))
expect_rows("malformed", ["export", "line", "text"] + headings, claims_malformed + payments_malformed)
expect_rows("duplicates", ["export", "line", "id", "first_line"] + headings,
            claims_duplicates + payments_duplicates)

# A pipe gives the same report.
with open("claims", "rb") as file:
    text = file.read()
run("/dev/stdin", "piped", input=text, check=True)
subprocess.run(["diff", "-rq", "report", "piped"], check=True)

# A quote that's left open at the very end is still refused.
with open("claims", "a") as file:
    file.write('"Lastname\n')
ran = run("claims", "refused")
last_line = text.count(b"\n") + 1
assert (ran.returncode, ran.stdout) == (2, b"") and f" line {last_line} ".encode() in ran.stderr
assert b"Lastname" not in ran.stderr and not any("refused" in name for name in os.listdir())
