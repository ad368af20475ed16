# Notes

## Rules that must always hold
In a CSV export, the rules for lines hold for records.

1. A claim is paired with a payment only if all sixteen bytes agree after rearranging, and every
   such pair is found.
2. One arrangement is used for the whole export, and no other in the catalog matches more claims.
   If the user names one, no pair is made under any other. A tie is reported with every arrangement
   that's in it, and pairs nothing unless the user named one of those, which is then used.
3. No line is lost, split or counted twice, however large the export is, and wherever a record's
   quotes and line breaks fall. Unless a tie stands or the named arrangement is beaten, each line is
   matched, left over, malformed or a duplicate, and is listed once, with its line number.
4. A line is an identifier only if it fits its pattern exactly. Nothing is guessed or repaired.
5. A report is whole or absent, and never replaces a file or mixes with an earlier report.
6. A report is of one version of each export, as far as a file's size and time can tell.
7. Nobody who was shut out of the report's folder can read the report. After a run that saves into
   an empty folder, the same people can use it as just before. README.md gives the one limit, which
   is a change in the last instant.
8. One file is never reconciled against itself, under any two names.
9. No message has any of an export's values. Every value that the report takes from a CSV export
   comes from a column that the user named, in the very record whose line number is in its row. Any
   other export puts none of its text in the report unless one of its lines fits.

## Other rules
Reading an export:
- Lines count from 1, and end in LF or CR LF. The last may lack its LF. A UTF-8 byte-order mark at
  the start is ignored.
- A blank line, and a line with spaces that its pattern lacks, are malformed. So is a header, unless
  the export is read as CSV.
- In CSV, a CR is part of a value unless it's outside quotes, and just before an LF or the file's end.
- A column's NAME is compared byte for byte, in any encoding, and may be empty. Names that nobody
  asked for may repeat in the header.
- Any column may be kept, including the identifier's. One that's named twice is written twice. If an
  export's column option is given twice, the last one counts.
- A refusal gives only the first fault: the claims' before the payments', and a NAME that the header
  lacks before a bad quote in a later record.
- An export has changed if its size or modification time changes while it's read, even if it only
  grows, though one of up to 256 KB is just read again. The claims have also changed if they have to
  be read twice and then choose differently. Renaming another file over an export does no harm.

Matching:
- Duplicates are found by their bytes, so the case of their digits doesn't matter. A malformed line
  is never a duplicate.
- Arrangements with the same count tie even if they would make the same pairs.
- If no arrangement matches any claim, that isn't called a tie. None is chosen, matches.csv has only
  its header, and every distinct identifier is left over.

The report:
- Rows are in their export's order, and matches.csv is in the claims' order.
- malformed.csv and duplicates.csv have their kept columns whatever the verdict, and every row has a
  cell for each heading.
- In malformed.csv's `text`, a byte is written as `\xNN` if it isn't printable ASCII, if it's a
  backslash, or if it's a leading `=`, `+`, `-` or `@`, which a spreadsheet would take for a formula.
  If the identifier's column is also kept, that cell has no `\xNN`.
- A count of fields in malformed.csv has no thousands separator, as in `(1200 fields, not 4)`.
- A CSV export's records are shown in malformed.csv even if none of their identifiers fits.

Saving:
- If only the summary can't be printed, the exit code is 3 but the report is saved.
- A run that's interrupted or killed leaves its unfinished files in .partial-tree-of-FOLDER, beside
  the report's folder, until the next run into that folder.
- An empty folder's owner gets full rights to it. It's refused, with exit code 3, if its name is over
  238 bytes, or if it's made after the save began.
- An empty folder that's kept for a group that the user isn't in is refused too, unless a new folder
  beside it would inherit that group. Even then, a set-group-ID one is refused if the new folder would
  need a chmod to match it, as it may under a stricter umask.
- The save begins once the payments, and any CSV or pipe, have been read. A change to the empty folder
  before that is kept, and isn't refused. Nor is a later one that's put back in time.
