# Notes

## Open questions about the spec
None.

## Rules that must always hold
1. A failure's onset is a whole number of days after the last good survey, midway to the failed one,
   on the earlier day if the gap is odd, and never after the failed survey.
2. No trap-day of loss is billed twice, however the rounds or the bills overlap. So none is ever
   charged to two areas at once.
3. Each day of loss costs what steam cost on that day. A day with no price is never taken as free.
4. After a crash, a change, such as a round or a shutdown, is wholly made or absent, and one that was
   reported made is there.
5. Totals after any corrections equal those from loading the corrected rounds fresh.
6. The totals are the same whether they're split by trap, by area or by period.
7. A ledger that can't be read can't be changed, and its files are left as they were found. One whose
   log has lost or damaged a change that was reported made can't be read, until its owner accepts the
   loss by lowering changes.count. This stops where nothing is left to show the loss: if changes.count
   has gone back along with the log, as in an old backup, or is lost along with every record that was
   written since there was one.
8. A file is loaded whole or changes nothing, and no row that holds anything is skipped.
9. A ledger that an earlier version wrote still opens, and gives the same reports and bills.
10. No day on which a trap's steam was off adds to a total, however shutdowns overlap, and every
    other day loses just what it would with no shutdowns.
11. After a bill for the whole plant, all the bills add up to the report to its date, whatever areas
    were billed before. After a bill for an area, that area's charges on all the bills add up to its
    report to that date. Both hold in whatever order rounds, corrections and shutdowns were entered.

## Other rules
These are the ones that neither SPEC.md nor README.md gives. The owner has settled those in bold, and
what README.md says of how a report differs from a bill, of when steam is off and of moved days.

### Losses
- **The day of the survey that finds a trap good again isn't billed.**
- **A failed trap that has never been surveyed good** has its onset on the day of the failed survey.
- **A failure that changes, as from leaking to failed open, is still one failure with one onset.**
  The change is put midway between the two failed surveys, rounded as an onset is. The same goes for
  a change of area, orifice or pressure between them. So a trap that's good on day 0, failed closed
  on day 100 and failed open on day 200 loses steam from day 150.
- **The formula is Napier's, in metric:** 0.247 kg an hour × (orifice in mm)² × (gauge pressure in
  bar + 1.013), for 24 hours a day. A trap that failed open loses all of that, and a leaking one a
  quarter. The formula assumes choked flow, so it's high below about 0.7 bar gauge.
- A day's steam and its cost are rounded with halves going up, once for each trap-day. Everything else
  is a sum of those.
- A trap that's both failed and good on one day was found failed and then repaired. Other surveys of
  one trap on one day are taken in the order of their rounds' names.

### Names
- **Maße and Masse are one name, and so are Kır and Kir,** since each pair is the same in capitals:
  ß counts as ss, and i, ı, I and İ as one letter. Other accents always count, so a Greek name that
  drops them in capitals is another name.
- Names of traps, areas and rounds are one line of text, and a command needs their exact spelling. A
  new one is refused if it's blank, or has a control character or a mark that changes the direction of
  text.
- A new name is compared with those of its kind in the ledger and in the same file. The kind of a space
  and how an accent was typed don't set two apart, nor does where a space is, so `1 12` is refused
  beside `11 2`. The message gives both. To change such a spelling, first remove the entries and the
  shutdowns that have the old one.
- The ledger holds the name of a trap or an area while a round or a shutdown has it. A name that it
  holds can always be used, even if it has another spelling of it too. Those are then two traps, areas
  or rounds.
- `steam-off` is refused for a name that the ledger doesn't hold. A report's `--trap` or `--area` has
  to be in a round, and a bill's `--area` in a round or a bill, so for those a shutdown isn't enough.

### Rounds and their files
- Loading a round again changes nothing if its entries are the same. Striking a round's last entry
  removes the round.
- An orifice is over 0 and at most 100 mm, to three places. A pressure is from 0 to 350 bar gauge,
  and a price from 0 to a billion, each to two places.
- A file is UTF-8 with commas. Its columns may be in any order, other columns are ignored, and cells
  are trimmed. It's refused if it has a trap that's listed twice or no entries, or if it has one of the
  six needed columns twice. Columns that are ignored may share a name.
- A row after the header is skipped if its cells, however many, hold only spaces and tabs. It still
  counts in the line numbers of messages. A row with anything else, in any column, is an entry.
- The refusal of a future survey gives its line and date. It's refused even if the ledger has that very
  entry, which still counts, and can be corrected or struck.
- In README.md's rule on quotes that join two rows, the header looks like a row too, by its heading
  `orifice_mm`. A row that its notes split counts as one line, without the notes' middle lines. The
  rule comes before any other check of those lines.
- In CSV that's printed, a cell that a spreadsheet would run as a formula begins with ', and in `show`
  so does a name such as 007. `load` and `correct` take those marks off.

### Notices
- Each kind lists a name once, with traps in the order of `show` and areas in order of name.
- A trap or an area whose entries were all removed is new again, even if it has a shutdown.
- `steam is off` goes by the entry's own area. `no pressure` is printed whether or not there's a
  shutdown, and even in a ledger's first round.

### Shutdowns
- A shutdown stays when its place's entries are removed, and applies if they come back.
- `steam-off` changes nothing if that same place has all the days already. `steam-on` is refused if
  the place has none of them.
- `shutdowns` lists the plant's, the areas' and then the traps', each by name and then date. One
  place's periods that overlap or touch are one row. A period that runs to 9999-12-31, the calendar's
  last day, is the same as one with no end.

### Reports and bills
- A report for one trap or area needs prices only for its own days of loss.
- A bill with no charges isn't issued, so its date is in no other bill's way.
- The refusal of a bill for moved days gives the trap, the area that's charged and the date of that
  area's bill.

### The ledger's folder
- A folder has no ledger until its first change is saved, even if a crash has left an empty log.
- Only the user who started a ledger may read or write its log, until they change its permissions.
- A command that changes the ledger waits up to a minute for another that's doing so.
- A ledger from before there was a changes.count gets one at its next change. Until then, the loss of
  its log's end can't be seen.
- After the loss of a log's end is accepted, commands that only read still write nothing. The next one
  that may change the ledger drops the part of a change that's left at the cut.
