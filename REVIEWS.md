# Reviews

## 2027-01-07, of 4c27ccd
I found three bugs, and no fault in a bill's sums. I tried these on the built program:
- 600 random histories of rounds, corrections, prices, shutdowns, reports and some 3,300 bills,
  against a separate day-by-day model of NOTES.md. All agreed, refusals included.
- Odd names, numbers, dates, encodings, line endings and ditto marks, and `show` piped into `correct`.
- A ledger's files cut or changed at each byte that they use, missing, stale or reached by a link.
  Kills while writing, 23 bills at once, and a ledger from before `bill --area`. Nothing was lost unseen.
- 10,000 traps with 30 rounds and 180 bills (under a second a command), and a million traps at the
  largest orifice, pressure and price (under three seconds).

### Bugs
In each, steam costs 30 from 2025-01-01.

**1. Ditto marks in several ignored columns lose a row without a warning.** Load this file, in which
every line has the header's number of commas:

```csv
trap,date,area,orifice_mm,pressure_barg,condition,make,model,by
T1,2025-03-01,Laundry,3,7,good,Spirax,TD42,AB
T2,2025-03-01,Laundry,3,7,good,Gestra,",CD
T3,2025-03-01,Laundry,3,7,failed_open,",","
```

It should be refused, or load all three rows. NOTES.md's rule 9 says that no row that holds anything
is skipped, and with the marks written out T3 owes 397.73 to 2025-03-31. The program exits with 0 and
prints `loaded 2025: 2 entries`. T3 is gone, and `bill --to 2025-03-31` has nothing to bill.

It also happens with the two rows' marks swapped, and with two ignored columns if one row leaves off
its last cell, as when T1's row ends in `good,"` and T2's in `good,",`.

**2. A name with a space put in or left out becomes another area or trap.** Load
`ST 1,2025-03-01,Boiler house,3,7,failed_open`, and shut `Boiler house` down from 2025-05-01 to
2025-09-30. Then load another round, `ST 1,2025-11-01,Boilerhouse,3,7,failed_open`.

It should be refused: NOTES.md refuses a new name that differs only in spaces, and README.md one that
differs only in spacing. It's loaded with no notice, and the report for the shutdown's days has 92
days and 1180.36 for `Boilerhouse`, where it should have none. Likewise, correcting the first round
with the tag `ST1` is accepted as `1 new`, and the bill to 2025-03-31 is 795.46 in place of 397.73.
A doubled space is refused. src/command/new_names.tests expects `T 1` to be accepted beside `T1`, so
the owner may prefer to change the two pages.

**3. An area's bill is refused as a double charge, and doing what the message says doesn't clear it.**
This needs a trap's days to be swapped evenly between two areas. Load these, all at 3 mm and 7 bar:

| Round | Entries |
|-|-|
| a | T1, 2025-03-01, North, failed_open |
| b | T1, 2025-03-21, East, failed_open |
| c | T1, 2025-03-21, East, good, and T2, 2025-04-01, East, failed_open |

Bill the plant to 2025-03-31, which charges each area ten days. Correct a's area to East and b's to
North. Now `bill --to 2025-04-30 --area East` is refused, with "First bill that area to 2025-03-31 or
later, or the whole plant". Bill North to 2025-04-30, and the plant to 2025-03-31.

East's bill should now be issued. NOTES.md says that a bill for the plant settles both areas, and
East's would charge only for T2. But both of those print `no change`, and East is refused as before.
It clears only once the plant is billed to a date that has something new to charge. No money is wrong.

### For the owner to decide
Each of these follows README.md and NOTES.md, and could still hurt.
1. **A tag that's put right along with its area is charged to both areas for a time.** Bill North for
   ST1, failed open from 2025-03-01, to 2025-03-31. Correct the round with ST-1 in East, and strike
   ST1. East's bill is then issued, so the bills come to 795.46 against a report of 397.73 until
   North or the plant is billed again. Nothing says that North is due a credit.
2. **A mistyped area gets no notice, as a new trap does.** With a failed trap loaded under `Laundy`,
   `bill --area Laundry` leaves its loss out, and Laundry's shutdowns don't apply to it. A plant that
   only bills by area would never charge it. Should `load` and `correct` list new areas?
3. **Two areas that swap billed traps can't be billed alone** (NOTES.md's open question). Each refusal
   says to bill the other area first, which is refused in turn. The plant's bill clears it, but also
   closes every other area's books to that date.

## 2027-01-07, of 9e2a793
A second review of the same code, so the bugs above still stand. I found one more, and again no fault
in a bill's sums. I tried these on the built program:
- Real I/O errors and a full disk at each file call of a `bill`, closed or full output, a folder or a
  log replaced during a `bill`, readers during 50 loads, and `load` piped into `strike`. No change that
  was reported made was lost, and no bill was issued twice.
- A log that had been through a crash, cut or changed at each byte, and README.md's way of accepting
  the loss. Also a ledger inside another, other files with the log's names, and changed permissions.
- Ledgers from two earlier builds, one from before changes.count, and this build's in four earlier ones.
- 2,500 generated spreadsheet files, with notes of several lines and names that look like formulas.
  All loaded whole, and `show` read back the same. Also odd command lines, headers and time zones.
- Five years of daily use with 10,000 traps: 270 rounds, 1,200 bills, and weekly prices, corrections
  and shutdowns. Each command took under a second, and the bills added up to the report.

### Bugs
**1. README.md's way to rescue a log that has lost its end fails once the ledger has had some use.**
Here a.csv has the header and `T1,2025-03-01,Laundry,3,7,failed_open`.

```sh
trap-ledger plant load a a.csv
for i in $(seq 0 59); do trap-ledger plant price $(date -d "2025-01-01 +$i days" +%F) 30; done
truncate -s 1500 plant/changes.1    # The larger of the log's two files, which uses 2,074 bytes.
echo 0 > plant/changes.count
trap-ledger plant rounds
```

It should list round a, and keep the 40 or so prices before the cut. README.md says that a lower count
accepts the loss "for a log that has lost its end", and this log has no other damage. The program
exits with 3 and prints `the journal is damaged`, and so does `price`. With no other copy, the whole
ledger is out of reach. With `seq 0 56`, the same cut of changes.0, then the larger file, is rescued.

It needs no crash, and isn't rare: the five-year ledger's log of 7.9 MB couldn't be rescued from any of
six cuts, even at 7.8 MB. It also happens after an earlier rescue, and after a `bill` that was killed
and run again, when losing the log's last byte was enough. The damage is never taken for a sound ledger.

### For the owner to decide
Each of these follows README.md and NOTES.md, and could still hurt. Steam costs 30 from 2025-01-01, and
in the first three, round a is `H1,2025-03-01,Heating,3,7,failed_open`.
1. **A survey at 0 bar during a shutdown hides a known failure after the steam is back.** Shut Heating
   down from 2025-05-01 to 2025-09-30. H1 then owes 2335.06 from 2025-10-01 to 2026-03-31. Load
   `H1,2025-07-01,Heating,3,0,failed_open`, which is what the gauge read, and it owes nothing for those
   days. There's no `steam is off` notice at 0 bar. Should there be one, for a trap that had failed?
2. **`steam-on` without `--to` also removes the place's later shutdowns, and doesn't list them.** Record
   Heating's shutdowns from May to September of 2025 and of 2026. To end the first one early, run
   `steam-on --area Heating --from 2025-09-20`, in the form that README.md's example has. It prints
   `removed the shutdown of area Heating from 2025-09-20`, and summer 2026 now costs 1962.99.
3. **A file that's loaded under two names can cancel a correction.** Load round a again as `a-copy`,
   which gets no notice, and then correct H1's orifice in a to 2 mm. It prints `corrected a`, but the
   bill to 2025-03-31 is still 397.73, in place of 176.70, as the copy wins the tie. Should `load` and
   `correct` say when another round has the same trap on the same day?
4. **A ditto mark in the area column, as a spreadsheet saves it, becomes an area.** Load
   `T1,2025-03-01,Laundry,3,7,good` and `T2,2025-03-01,"""",3,7,failed_open`. T2's 397.73 to 2025-03-31
   goes to an area named `"`, and Laundry has nothing to bill. Listing new areas, as the first review
   asked, would show it.
