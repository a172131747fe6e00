# Notes

## Open questions about the spec
None.

## Rules that must always hold
1. A failure's onset is a whole number of days after the last good survey, midway to the failed one,
   on the earlier day if the gap is odd, and never after the failed survey.
2. No trap-day of loss is billed twice, however the rounds or the bills overlap. So none is ever
   charged to two areas at once.
3. Each day of loss costs what steam cost on that day. A day with no price is never taken as free.
4. After a crash, a round is wholly loaded or absent, and one that was reported loaded is there.
5. Totals after any corrections equal those from loading the corrected rounds fresh.
6. The totals are the same whether they're split by trap, by area or by period.
7. A ledger whose log has lost or damaged a change that was reported made is refused, until its owner
   accepts the loss by lowering changes.count. This stops where nothing is left to show the loss: if
   changes.count has gone back along with the log, as in an old backup, or is lost along with every
   record that was written since there was one.
8. A ledger that can't be read can't be changed, and its files are left as they were found.
9. A file is loaded whole or changes nothing, and no row that holds anything is skipped.
10. A ledger that an earlier version wrote still opens, and gives the same reports and bills.
11. No day on which a trap's steam was off adds to a total, however shutdowns overlap, and every
    other day loses just what it would with no shutdowns.
12. After a bill for the whole plant, all the bills add up to the report to its date, whatever areas
    were billed before. After a bill for an area, that area's charges on all the bills add up to its
    report to that date. Both hold in whatever order rounds, corrections and shutdowns were entered.
13. After a crash, a change to the shutdowns is wholly made or absent, and one that was reported is
    there.

## Other rules
The owner has settled these eight.
1. **A report isn't a bill.** `report` only answers a question and records nothing, so two reports
   that overlap both show the days that they share. `bill` is what charges. It's recorded, covers
   every day up to its date, for the whole plant or one area, and charges only what earlier bills
   haven't. It has no first day, since a new round finds onsets in periods that have been billed
   already.
2. **A loss ends on the day of the next survey that finds the trap good,** which isn't billed. So a
   repair is loaded as a good survey on its day. Until then the loss goes on, on each day that
   the trap's steam is on.
3. **A failed trap that has never been surveyed good** has its onset on the day of the failed survey.
4. **A failure that changes, as from leaking to failed open, is still one failure with one onset.**
   The change is put midway between the two failed surveys, rounded as an onset is. The same goes for
   a change of area, orifice or pressure between them. So a trap that's good on day 0, failed closed
   on day 100 and failed open on day 200 loses steam from day 150.
5. **The formula is Napier's, in metric:** 0.247 kg an hour × (orifice in mm)² × (gauge pressure in
   bar + 1.013), for 24 hours a day. A trap that failed open loses all of that, a leaking one a
   quarter, and one that failed closed nothing. The formula assumes choked flow, so it's high below
   about 0.7 bar gauge. At 0 bar gauge the line is off, and nothing is lost.
6. **Maße and Masse are one name, and so are Kır and Kir,** since each pair is the same in capitals.
   So the second of a pair is refused: ß counts as ss, and i, ı, I and İ as one letter. Other accents
   always count, so a Greek name that drops them in capitals is another name.
7. **A trap's steam is off on a day if the plant, the trap, or the area to which that day's loss
   would be billed is shut down.** That day loses nothing, isn't a trap-day and needs no price. A
   shutdown never moves an onset or ends a failure, and surveys made during one count as usual.
8. **An area's bill never holds another area's money.** If days that North was billed for have moved
   to East, a bill for East alone is refused until North has its credit. That stays so even where only
   a later bill for the whole plant clears it.

The rest are smaller.
- A day's steam is rounded to the gram and its cost to the cent, halves up, once for each trap-day.
  Everything else is a sum of those.
- A trap that's both failed and good on one day was found failed and then repaired. Other surveys of
  one trap on one day are taken in the order of their rounds' names.
- Names of traps, areas and rounds are one line of text, and a command needs their exact spelling.
- A name that's new to the ledger is refused if it differs from another of its kind, in the ledger or
  the same file, only in capital and small letters, spaces that are put in, left out or of another
  kind, invisible characters or how an accent was typed. So `1 12` is refused beside `11 2`. The
  message gives both. To change such a spelling, first remove the entries and the shutdowns that have
  the old one. A new name is also refused if it's blank, or has a control character or a mark that
  changes the direction of text.
- The ledger holds the name of a trap or an area while a round or a shutdown has it. A shutdown stays
  when its place's entries are removed, and applies if they come back.
- A name that the ledger holds can always be used, even if it has another spelling of it too. Those
  are then two traps, areas or rounds.
- `load` lists new traps after its usual line, in the order of `show`, and none if nothing changed. A
  trap whose entries were all removed is new again, even if it has a shutdown. The same goes for new
  areas, which `correct` lists too. They come next, once each, in order of name.
- `load` and `correct` then print `steam is off: TAG` for each entry in the file that's failed open or
  leaking, above 0 bar, and dated on a day when the plant, that trap or that entry's area is shut
  down. They end with `no pressure: TAG` for each that's failed open or leaking at 0 bar, shutdown or
  not, even in a ledger's first round. Each list is in the order of `show`, and there's none if nothing
  changed.
- Each place has its own shutdowns. `steam-off` is refused for a name that the ledger doesn't hold,
  and changes nothing if that same place has all the days already. `steam-on` takes days from that
  place alone, and is refused if it has none of them.
- `shutdowns` lists the plant's, the areas' and then the traps', each by name and then date. One
  place's periods that overlap or touch are one row. A period that runs to 9999-12-31, the calendar's
  last day, is the same as one with no end.
- An orifice is over 0 and at most 100 mm, to three places. A pressure is from 0 to 350 bar gauge,
  and a price from 0 to a billion, each to two places.
- A file is UTF-8 with commas. Its columns may be in any order, other columns are ignored, and cells
  are trimmed. It's refused whole if it has a faulty row, a trap that's listed twice or no entries,
  or if it has one of the six needed columns twice. Columns that are ignored may share a name.
- A row after the header is skipped if its cells, however many, hold only spaces and tabs. It still
  counts in the line numbers of messages. A row with anything else, in any column, is an entry.
- `load` and `correct` refuse a file that has a survey dated later than tomorrow in UTC, and give its
  line and date. They do so even if the ledger has that very entry, which still counts, and can be
  corrected or struck. Prices, shutdowns and reports may have future dates.
- In README.md's rule on quotes that join two rows, the header looks like a row too, by its heading
  `orifice_mm`. A row that its notes split counts as one line, without the notes' middle lines. The
  rule comes before any other check of those lines.
- Loading a round again changes nothing if its entries are the same, and is refused if they differ.
- Striking a round's last entry removes the round. Removing what isn't there is refused.
- A report or a bill is refused if it covers a day of loss from before the first price. For an
  area's, only that area's days count.
- A report is refused if no round has its `--trap` or its `--area`, even if a shutdown has.
- A bill's date can't be after today in UTC. An area's can't be before that of an earlier bill for
  that area or the whole plant, and the whole plant's can't be before any earlier bill's. The refusal
  gives the latest date that's in the way. A bill with no charges isn't issued, so its date is in
  nobody's way.
- An area's bill has lines for that area alone, credits included. It's refused if no round and no bill
  has the area, even if a shutdown has.
- An area stays charged for the trap-days that it was losing when its latest bill, or the plant's, was
  issued, up to that bill's date. Another area's bill that would be issued is refused if it covers one
  of them. The message gives the trap, the area that's charged and the date of that area's bill.
  Billing that area again, even to the same date, credits it. If two areas wait for each other, or the
  one that's charged has nothing left to bill, the next bill that's issued for the whole plant settles
  both.
- A command that changes the ledger waits up to a minute for another that's doing so.
- A ledger from before there was a changes.count gets one at its next change. Until then, the loss of
  its log's end can't be seen.
- After the loss of a log's end is accepted, commands that only read still write nothing. The next one
  that may change the ledger drops the part of a change that's left at the cut.
- Only the user who started a ledger may read or write its log, until they change its permissions.
- A folder has no ledger until its first change is saved, even if a crash has left an empty log.
- In CSV that's printed, a cell that a spreadsheet would run as a formula begins with ', and in `show`
  so does a name such as 007. `load` and `correct` take those marks off.
