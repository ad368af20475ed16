# Reviews

## 2027-01-07, at fe094e5
**No bug found.** The gaps below could still hurt a user, and are for the owner to decide.

### What was tried, on the built program
- About 5,000 random pairs of exports, against a model in Python that was written from README.md.
  Every list, count and exit code agreed. They had up to 70,000 identifiers, as plain lines or CSV,
  with odd patterns and column names, mixed cases and line ends, damage, repeats and ties.
- The 24 cases in examples.jsonl and ticket.jsonl, and a report read back as an export.
- Exports that were empty, joined to themselves, or sent through a pipe that paused for two minutes.
  Large ones that were cut, lengthened, rewritten, renamed over or removed during a run.
- Three runs into one folder at once, kills, a limit on file size, a file put in the empty folder
  during a run, a link as the folder or in place of its unfinished tree, and a misleading sample.
- Ten million serial numbers of five kinds, repeats or blank lines (1 to 9 s each), 17 million random
  identifiers (1.4 s), and 136 million claims from a pipe (44 s).
- Not tried: running as any user but root.

### For the owner to decide
Worst first. `A` and `B` stand for two identifiers that are both paid. Unless an item says otherwise,
the claims are read with `--claims-column id --claims-keep billed`.

1. **Two stray quotes lose a claim, and give its amount to another.** Here they're ditto marks, in a
   column that wasn't named:

       id,note,billed
       A,",10.00
       B,",999.00

   The run exits with 0 and "1 record, 0 malformed". A is matched with 999.00. Claim B is in no
   list, and its payment is left over. The text is valid CSV for one record, so no rule is broken.
   If the quotes are in a kept column, the swallowed record reaches the report, with its patient:
   `A,Ann Lee,"Elm` and `B,Bob Ray,Oak"` under `id,patient,provider`, keeping `provider`, put Bob Ray
   in matches.csv. *Should the summary count the records that span lines, or an option refuse them?*
2. **Serial numbers are paired wrongly if the true reversal isn't in the catalog.** README.md's
   example holds: 5,000 serial numbers with their last two bytes swapped give 399 pairs, of which 380
   are wrong, with exit code 0. *Should a winner that matches so few claims (8%) get a warning?*
3. **Forgetting a column option copies that whole export into the report.** With payments of
   `id,patient,paid` and no `--payments-column`, malformed.csv has
   `payments,2,"A,Ann Lee,45.00"`, and so on for every patient. The exit code is 1, and the report is
   saved. *Should an export in which no line fits be refused, or listed without its text?*
4. **A stray comma and a missing field together put a patient's name in the report.** Under
   `id,patient,billed,note`, the record `A,Lee, Ann,10.00` is matched with ` Ann` as `claim:billed`,
   with exit code 0. Under `patient,id,billed,note`, the record `Lee, Ann,A,10.00` has ` Ann` as its
   `text` in malformed.csv. The count of fields is right, so the program can't tell. *Is a warning in
   README.md enough?*
5. **A CSV export that's cut short in its last field gives a wrong amount.** If `B,1250.00` is cut to
   `B,12`, B is matched with 12, with exit code 0. The last record may lack its LF by the rules.
   *Should the summary say when it does?*
6. **Kept values aren't escaped,** as the ticket for CSV asked. `=1+1` reached malformed.csv, and a
   terminal's code to clear the screen reached matches.csv. *Is that still wanted for malformed
   records, which are the least trustworthy?*
7. **A record with the wrong count of fields shows no kept values,** though the last ticket says that
   a malformed record has its own. `A,45.00` under `id,billed,note` is listed as
   `claims,2,"(2 fields, not 3)",`. This is the open question in NOTES.md, and item 4 shows the risk
   of the other answer.
8. **A CSV export whose lines end in CR alone is read as a header with no records.**
   `id,billed<CR>A,1250.00<CR>B,12<CR>`, with no keep option, gives "0 records, 0 malformed" and exit
   code 1, and lists no claim. *Should it be refused with a reason?*
