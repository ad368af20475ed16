# Reviews
Each review describes the program as it was then. Since these, bugs 1 to 3 have been fixed, and the
owner has decided items 3, 7 and 9. README.md has today's rules.

## 2027-01-07, at fe094e5
**No bug found.** The gaps below could still hurt a user, and are for the owner to decide.

### What was tried, on the built program
- About 5,000 random pairs of exports, against a model in Python that was written from README.md.
  Every list, count and exit code agreed. They had up to 70,000 identifiers, as plain lines or CSV,
  with odd patterns and column names, mixed cases and line ends, damage, repeats and ties.
- The 24 cases in examples.jsonl and ticket.jsonl, and a report read back as an export.
- Exports that were empty, joined to themselves, or sent through a pipe that paused for two minutes.
  Large ones that were cut, lengthened, rewritten, renamed over or removed during a run.
- Three runs into one folder at once, kills, a limit on file size, a file put in the empty folder
  during a run, a link as the folder or in place of its unfinished tree, and a misleading sample.
- Ten million serial numbers of five kinds, repeats or blank lines (1 to 9 s each), 17 million random
  identifiers (1.4 s), and 136 million claims from a pipe (44 s).
- Not tried: running as any user but root.

### For the owner to decide
Worst first. `A` and `B` stand for two identifiers that are both paid. Unless an item says otherwise,
the claims are read with `--claims-column id --claims-keep billed`.

1. **Two stray quotes lose a claim, and give its amount to another.** Here they're ditto marks, in a
   column that wasn't named:

       id,note,billed
       A,",10.00
       B,",999.00

   The run exits with 0 and "1 record, 0 malformed". A is matched with 999.00. Claim B is in no
   list, and its payment is left over. The text is valid CSV for one record, so no rule is broken.
   If the quotes are in a kept column, the swallowed record reaches the report, with its patient:
   `A,Ann Lee,"Elm` and `B,Bob Ray,Oak"` under `id,patient,provider`, keeping `provider`, put Bob Ray
   in matches.csv. *Should the summary count the records that span lines, or an option refuse them?*
2. **Serial numbers are paired wrongly if the true reversal isn't in the catalog.** README.md's
   example holds: 5,000 serial numbers with their last two bytes swapped give 399 pairs, of which 380
   are wrong, with exit code 0. *Should a winner that matches so few claims (8%) get a warning?*
3. **Forgetting a column option copies that whole export into the report.** With payments of
   `id,patient,paid` and no `--payments-column`, malformed.csv has
   `payments,2,"A,Ann Lee,45.00"`, and so on for every patient. The exit code is 1, and the report is
   saved. *Should an export in which no line fits be refused, or listed without its text?*
4. **A stray comma and a missing field together put a patient's name in the report.** Under
   `id,patient,billed,note`, the record `A,Lee, Ann,10.00` is matched with ` Ann` as `claim:billed`,
   with exit code 0. Under `patient,id,billed,note`, the record `Lee, Ann,A,10.00` has ` Ann` as its
   `text` in malformed.csv. The count of fields is right, so the program can't tell. *Is a warning in
   README.md enough?*
5. **A CSV export that's cut short in its last field gives a wrong amount.** If `B,1250.00` is cut to
   `B,12`, B is matched with 12, with exit code 0. The last record may lack its LF by the rules.
   *Should the summary say when it does?*
6. **Kept values aren't escaped,** as the ticket for CSV asked. `=1+1` reached malformed.csv, and a
   terminal's code to clear the screen reached matches.csv. *Is that still wanted for malformed
   records, which are the least trustworthy?*
7. **A record with the wrong count of fields shows no kept values,** though the last ticket says that
   a malformed record has its own. `A,45.00` under `id,billed,note` is listed as
   `claims,2,"(2 fields, not 3)",`. This is the open question in NOTES.md, and item 4 shows the risk
   of the other answer.
8. **A CSV export whose lines end in CR alone is read as a header with no records.**
   `id,billed<CR>A,1250.00<CR>B,12<CR>`, with no keep option, gives "0 records, 0 malformed" and exit
   code 1, and lists no claim. *Should it be refused with a reason?*

## 2027-01-07, a second review, at 62ac4e6
**Three bugs, none of them in choosing an arrangement or pairing.** The first gap after them gives
wrong pairs within the rules, and may matter more than any of the three. Unless an item says
otherwise, both patterns are 32 `x`s, and each export has the one line
`000102030405060708090a0b0c0d0e0f`.

### Bugs
1. **Shutting people out of the empty folder during a run is undone, and they can read the report.**

       python3 -c 'for n in range(10**7): print((b"%016d" % n).hex())' > claims; cp claims payments
       mkdir -m 755 report
       reconcile claims payments --out report --settle-tie unchanged … &
       sleep 3; chmod 700 report; wait

   The run took 4 s. The change has to come while the report is being written, which is for half a
   second with ten million random identifiers.
   - *Right:* the folder stays 700, or the run exits with 3. Rule 8 in NOTES.md says that nobody who
     was shut out of the folder can read the report.
   - *Seen:* exit code 0, no warning, the folder back at 755, and matches.csv at 644. A `chgrp` is
     undone too. So is `rmdir report; mkdir -m 700 report`, though NOTES.md says that a folder that's
     made after the save began is refused.
2. **A group that an empty folder is shared with can lose its access to the report.** This needs a
   user without privileges, and a set-group-ID folder for a group that the user isn't in, such as a
   drop folder for auditors. I stayed root, and dropped all capabilities.

       mkdir drop; chgrp 1234 drop; chmod 2750 drop; umask 027
       mkdir drop/report                              # It inherits 2750 and group 1234.
       setpriv --bounding-set=-all --inh-caps=-all reconcile claims payments --out drop/report …

   - *Right:* the files get group 1234, as one written there by hand does, or the run exits with 3.
     README.md says that the same people can use the folder afterward, "and it's refused if they
     couldn't". NOTES.md says that one kept for a group that the user isn't in is refused.
   - *Seen:* exit code 0, and no warning. The folder is 750, without its set-group-ID bit, and
     matches.csv is 640 with the user's own group, so group 1234 has no right to read it. With
     capabilities, or without the second `mkdir`, the group is right.
3. **A pattern with punctuation that isn't UTF-8 refuses the lines that fit it.** Here it's the en
   dash of Windows-1252:

       printf '0001020304050607\x9608090a0b0c0d0e0f\n' > claims
       reconcile claims payments --claims-pattern $'xxxxxxxxxxxxxxxx\x96xxxxxxxxxxxxxxxx' …

   - *Right:* one match and exit code 0, since the line has exactly the pattern's characters, or else
     exit code 2 for the pattern. A column's NAME does work in such an encoding.
   - *Seen:* the pattern is accepted, the line is listed as malformed, and the exit code is 1. It's
     the same in CSV, and with Latin-1's `\xa0`, `\xa7` and `\xb7`. An en dash in UTF-8 works.

### For the owner to decide
Worst first, and numbered on from the first review's.

9. **Plain serial numbers can be paired wrongly, though neither export reverses anything.** With
   `printf '%032x\n' $(seq 30001 60000)` as the claims, and 1 to 40000 as the payments, 10,000 claims
   are really paid. But swapping all eight 2-byte groups matches 18,300 and wins, even with
   `--settle-tie unchanged`. 18,261 of the pairs are wrong, and the exit code is 0. Claims 1001 to
   2000 against payments 1 to 1000 share nothing, yet give 16 pairs and exit code 0. That follows
   SPEC.md, but README.md only warns of reversals that the catalog lacks, and at 61% of the claims,
   item 2's warning wouldn't catch the first case. *Should the user be able to insist on an
   arrangement, or be warned when the named one loses?*
10. **Two CSV exports joined end to end are both read under the first header.** If `id,billed,patient`
    is later followed by `id,patient,billed` and `B,Bob Ray,99.00`, B is matched with `Bob Ray` as
    `claim:billed`, with exit code 0. The only sign is one malformed record. *Should a later record
    whose identifier is the column's NAME be refused?*
11. **A placeholder of all zeros is paired like any identifier.** A claim for 500.00 and an unrelated
    payment of 7.00 were paired by it. If it's all that two exports share, all 58 arrangements tie,
    and `--settle-tie` turns that into exit code 0. *Should it be listed apart?*
12. **One writer that feeds two named pipes hangs the run, with no message,** if it writes the
    payments first, or fills both side by side, as `tee` did with 5,000 lines. *Should README.md say
    that the claims' pipe has to end first?*

### What was tried, on the built program
- 1,200 pairs of exports against a new Python model, on one to four cores. Lines, damage and quoted
  fields were aimed at the 256 KB boundaries of pieces. They had patterns of up to 9,000 characters,
  counts around 256, 8,192 and 65,536, long runs of one identifier, and exports that mix two
  arrangements. Every list, count and exit code agreed.
- Fifteen more loads of ten million, including time-based UUIDs, dates, EBCDIC and UTF-16 digits, and
  heavy repeats (0.7 to 13 s each, times only). A CSV export of 4.6 GB, with its claims' line numbers
  and kept values checked. One line of 330 MB, and an export that ends in 300 MB of zero bytes (12 s).
- Odd options, paths and column names, closed or full output, umasks, and low limits on open files,
  memory and stack. Running out of memory exits with 102, which README.md doesn't list.
- Folders and exports of many modes with no capabilities, and permissions changed during a run.
- Not tried: a second real user, a mount point as the folder, a network disk, or another processor.
