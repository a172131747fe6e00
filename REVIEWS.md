# Reviews

## 2027-01-07, of 4c27ccd
I found three bugs, and no fault in a bill's sums. I tried these on the built program:
- 600 random histories of rounds, corrections, prices, shutdowns, reports and some 3,300 bills,
  against a separate day-by-day model of NOTES.md. All agreed, refusals included.
- Odd names, numbers, dates, encodings, line endings and ditto marks, and `show` piped into `correct`.
- A ledger's files cut or changed at each byte that they use, missing, stale or reached by a link.
  Kills while writing, 23 bills at once, and a ledger from before `bill --area`. Nothing was lost unseen.
- 10,000 traps with 30 rounds and 180 bills (under a second a command), and a million traps at the
  largest orifice, pressure and price (under three seconds).

### Bugs
In each, steam costs 30 from 2025-01-01.

**1. Ditto marks in several ignored columns lose a row without a warning.** Load this file, in which
every line has the header's number of commas:

```csv
trap,date,area,orifice_mm,pressure_barg,condition,make,model,by
T1,2025-03-01,Laundry,3,7,good,Spirax,TD42,AB
T2,2025-03-01,Laundry,3,7,good,Gestra,",CD
T3,2025-03-01,Laundry,3,7,failed_open,",","
```

It should be refused, or load all three rows. NOTES.md's rule 9 says that no row that holds anything
is skipped, and with the marks written out T3 owes 397.73 to 2025-03-31. The program exits with 0 and
prints `loaded 2025: 2 entries`. T3 is gone, and `bill --to 2025-03-31` has nothing to bill.

It also happens with the two rows' marks swapped, and with two ignored columns if one row leaves off
its last cell, as when T1's row ends in `good,"` and T2's in `good,",`.

**2. A name with a space put in or left out becomes another area or trap.** Load
`ST 1,2025-03-01,Boiler house,3,7,failed_open`, and shut `Boiler house` down from 2025-05-01 to
2025-09-30. Then load another round, `ST 1,2025-11-01,Boilerhouse,3,7,failed_open`.

It should be refused: NOTES.md refuses a new name that differs only in spaces, and README.md one that
differs only in spacing. It's loaded with no notice, and the report for the shutdown's days has 92
days and 1180.36 for `Boilerhouse`, where it should have none. Likewise, correcting the first round
with the tag `ST1` is accepted as `1 new`, and the bill to 2025-03-31 is 795.46 in place of 397.73.
A doubled space is refused. src/command/new_names.tests expects `T 1` to be accepted beside `T1`, so
the owner may prefer to change the two pages.

**3. An area's bill is refused as a double charge, and doing what the message says doesn't clear it.**
This needs a trap's days to be swapped evenly between two areas. Load these, all at 3 mm and 7 bar:

| Round | Entries |
|-|-|
| a | T1, 2025-03-01, North, failed_open |
| b | T1, 2025-03-21, East, failed_open |
| c | T1, 2025-03-21, East, good, and T2, 2025-04-01, East, failed_open |

Bill the plant to 2025-03-31, which charges each area ten days. Correct a's area to East and b's to
North. Now `bill --to 2025-04-30 --area East` is refused, with "First bill that area to 2025-03-31 or
later, or the whole plant". Bill North to 2025-04-30, and the plant to 2025-03-31.

East's bill should now be issued. NOTES.md says that a bill for the plant settles both areas, and
East's would charge only for T2. But both of those print `no change`, and East is refused as before.
It clears only once the plant is billed to a date that has something new to charge. No money is wrong.

### For the owner to decide
Each of these follows README.md and NOTES.md, and could still hurt.
1. **A tag that's put right along with its area is charged to both areas for a time.** Bill North for
   ST1, failed open from 2025-03-01, to 2025-03-31. Correct the round with ST-1 in East, and strike
   ST1. East's bill is then issued, so the bills come to 795.46 against a report of 397.73 until
   North or the plant is billed again. Nothing says that North is due a credit.
2. **A mistyped area gets no notice, as a new trap does.** With a failed trap loaded under `Laundy`,
   `bill --area Laundry` leaves its loss out, and Laundry's shutdowns don't apply to it. A plant that
   only bills by area would never charge it. Should `load` and `correct` list new areas?
3. **Two areas that swap billed traps can't be billed alone** (NOTES.md's open question). Each refusal
   says to bill the other area first, which is refused in turn. The plant's bill clears it, but also
   closes every other area's books to that date.
