# Notes

## Open questions
- **Does a duplicated identifier still match?** The spec only says that duplicates are listed. Here
  its first line takes part in matching, and each later line is listed as a duplicate and matches
  nothing. The other reading would hold the first line back too.
- **Which reversals belong in the catalog?** The spec names none. It has those of the usual ways to
  store 16 bytes as integers. An export that reverses other groups is matched only as far as one of
  those happens to fit, and one match is enough to exit with 0. Serial numbers can then be paired
  wrongly: 65,536 of them with only their last two bytes swapped all match as `unchanged`, and 65,280
  of those pairs are wrong. Nor does the catalog cover two exports that reverse overlapping groups,
  such as a Microsoft GUID against all sixteen bytes backward.
- **How should a user settle a tie?** The spec says not to choose, so there's no option that forces
  an arrangement, and a tie stands even if the tied arrangements would make the same pairs. So
  identifiers that all have a group of zeros, as small serial numbers do, may get no cross-reference,
  even when the two exports are the same.
- **May an export grow during a run?** Here that exits with 2, since its size and time can't tell an
  append from a longer version written over it. The other choice is to read as far as it first went,
  and risk a report that mixes two versions.

## Rules that must always hold
1. A claim is paired with a payment only if all sixteen bytes agree after rearranging, and every
   such pair is found.
2. One arrangement is used for the whole export, and no other in the catalog matches as many claims.
3. A tie is reported with every arrangement that's in it, and nothing is paired.
4. No line is lost or counted twice. Unless there's a tie, each one is matched, left over, malformed
   or a duplicate, and is listed once, with its line number.
5. A line is an identifier only if it fits its pattern exactly. Nothing is guessed or repaired.
6. A report is whole or absent, and never replaces a file or mixes with an earlier report.
7. A report is of one version of each export, as far as a file's size and time can tell.
8. Nobody who was shut out of the report's folder can read the report.
9. One file is never reconciled against itself, under any two names.

## Other rules
- Lines count from 1, and end in LF or CR LF. The last may lack its LF. A UTF-8 byte-order mark at
  the start is ignored.
- A blank line, a header, and a line with spaces that its pattern lacks are all malformed.
- Duplicates are found by their bytes, so the case of their digits doesn't matter. They add nothing
  to an arrangement's count. A malformed line is never a duplicate.
- If no arrangement matches any claim, that isn't called a tie. None is chosen, matches.csv has only
  its header, and every distinct identifier is left over.
- Malformed lines, duplicates and leftovers don't change the exit code.
- The exit code is 2 if an export's size or modification time changes while it's read, though one of
  up to 256 KB is just read again. It's also 2 if the claims have to be read twice and then choose
  differently. Renaming another file over an export does no harm.
- A run that's interrupted or killed leaves its unfinished files in .partial-tree-of-FOLDER, beside
  the report's folder, until the next run into that folder.
- An empty folder's owner gets full rights to it. It's refused, with exit code 3, if it's kept for a
  group that the user isn't in, if its name is over 238 bytes, or if it's made after the save began.
- If only the summary can't be printed, the exit code is 3 but the report is saved.
- Rows are in their export's order, and matches.csv is in the claims' order.
- In malformed.csv, a byte is written as `\xNN` if it isn't printable ASCII, if it's a backslash, or
  if it's a leading `=`, `+`, `-` or `@`, which a spreadsheet would take for a formula.
