# Notes

## Open questions
- **Does a duplicated identifier still match?** The spec only says that duplicates are listed. Here
  its first line takes part in matching, and each later line is listed as a duplicate and matches
  nothing. The other reading would hold the first line back too.
- **Which reversals belong in the catalog?** The spec names none. It has those of the usual ways to
  store 16 bytes as integers. An export that reverses other groups is matched only as far as one of
  those happens to fit.
- **How should a user settle a tie?** The spec says not to choose, so there's no option that forces
  an arrangement, and a tie stands even if the tied arrangements would make the same pairs.

## Rules that must always hold
1. A claim is paired with a payment only if all sixteen bytes agree after rearranging, and every
   such pair is found.
2. One arrangement is used for the whole export, and no other in the catalog matches as many claims.
3. A tie is reported with every arrangement that's in it, and nothing is paired.
4. No line is lost or counted twice. Unless there's a tie, each one is matched, left over, malformed
   or a duplicate, and is listed once, with its line number.
5. A line is an identifier only if it fits its pattern exactly. Nothing is guessed or repaired.
6. A report is whole or absent, and never replaces a file or mixes with an earlier report.
