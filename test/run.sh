#!/bin/sh
# Tries the built program, $PROGRAM, on real files, pipes and folders. It runs in an empty folder.
set -eu

# Runs the program, saves what it prints in the files out and err, and checks its exit code.
expect_exit() {
  expected_code=$1
  shift
  code=0
  timeout 60 "$PROGRAM" --claims-pattern xxxxxxxx-xxxx-xxxx-xxxx-xxxxxxxxxxxx \
    --payments-pattern '0\xXXXXXXXXXXXXXXXXXXXXXXXXXXXXXXXX' "$@" > out 2> err || code=$?
  if [ "$code" != "$expected_code" ]; then
    echo "$*: expected exit code $expected_code, but got $code: $(cat err)"
    exit 1
  fi
}

echo 00010203-0405-0607-0809-0a0b0c0d0e0f > claims
printf '0x030201000504070608090A0B0C0D0E0F\r\n' > payments
cat > expected <<END
claim_line,claim_id,payment_line,payment_id
1,00010203-0405-0607-0809-0a0b0c0d0e0f,1,0x030201000504070608090A0B0C0D0E0F
END

expect_exit 0 claims payments --out report
diff expected report/matches.csv
diff out report/summary.txt

# An export may come from a pipe, and the folder may be an empty one.
mkdir empty
cat claims | expect_exit 0 /dev/stdin payments --out empty/
diff -r report empty

expect_exit 1 payments claims --out swapped
expect_exit 2 claims missing --out never
test ! -e never
expect_exit 3 claims payments --out report
expect_exit 3 claims payments --out .
diff -r report empty

# Nothing is reversed here, but by chance more claims match with each pair of bytes swapped.
printf '00000000-0000-0000-0000-%012x\n' $(seq 30001 60000) > serial-claims
printf '0x%032x\n' $(seq 1 40000) > serial-payments
expect_exit 1 serial-claims serial-payments --out beaten --settle-tie unchanged
diff - out <<END
claims: 30,000 lines, 0 malformed, 0 duplicates
payments: 40,000 lines, 0 malformed, 0 duplicates
arrangement: none, because the named one is beaten
named: unchanged, with 10,000 claims
best: reverse 1-2 3-4 5-6 7-8 9-10 11-12 13-14 15-16, with 18,300 claims
END
test ! -e beaten/matches.csv

# One file is refused under any two names, and so is one pipe, even before it has a writer.
ln claims hard-link
ln -s claims symlink
mkfifo claims-pipe payments-pipe
expect_same_file() {
  expect_exit 2 "$@" --out never
  grep -q 'the same file' err
  test ! -s out
  test ! -e never
}

expect_same_file hard-link symlink
expect_same_file /dev/stdin claims < claims
cat claims | expect_same_file /dev/stdin /dev/fd/0
expect_same_file claims-pipe ./claims-pipe

# Two pipes are two exports.
timeout 60 sh -c 'cat claims > claims-pipe; cat payments > payments-pipe' &
expect_exit 0 claims-pipe payments-pipe --out named-pipes
wait
diff -r report named-pipes
cat claims | { cat payments | expect_exit 0 /dev/fd/3 /dev/stdin --out pipes; } 3<&0
diff -r report pipes

# A pattern needn't be UTF-8. This has the dash of Windows-1252.
dash=$(printf '\226')
echo "0001020304050607${dash}08090a0b0c0d0e0f" > dashed
expect_exit 0 dashed payments --out dash --claims-pattern "xxxxxxxxxxxxxxxx${dash}xxxxxxxxxxxxxxxx"
tail -n 1 dash/matches.csv > row
echo "1,$(cat dashed),1,0x030201000504070608090A0B0C0D0E0F" | cmp - row
