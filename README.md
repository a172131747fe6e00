# Trap Survey Ledger

Keeps steam trap survey rounds in a folder, and bills the steam that failed traps lose. A failure is
taken to have begun midway between the trap's last good survey and the one that found it, and lasts
until a survey finds the trap good again. It loses nothing on days when its steam is off.
[NOTES.md](NOTES.md) has the formula, and the other choices that the spec left open.

## Using it
Build it with `stet build -o tmp/trap-ledger`, and put that on your PATH. The first argument is the
ledger's folder, which the first `load` or `price` creates. In this example the heating is off each
summer, so H1, whose onset is on 2025-08-31, loses steam only from October to the middle of April.

```console
$ cat 2025.csv
trap,date,area,orifice_mm,pressure_barg,condition
T1,2025-03-01,Boiler house,3,7,good
T2,2025-03-02,Laundry,4.763,3.5,good
H1,2025-03-02,Heating,3,7,good
$ cat 2026.csv
trap,date,area,orifice_mm,pressure_barg,condition
T1,2026-03-01,Boiler house,3,7,failed_open
T2,2026-03-02,Laundry,4.763,3.5,leaking
H1,2026-03-02,Heating,3,7,failed_open
$ trap-ledger plant load 2025 2025.csv
loaded 2025: 3 entries, from 2025-03-01 to 2025-03-02
$ trap-ledger plant load 2026 2026.csv
loaded 2026: 3 entries, from 2026-03-01 to 2026-03-02
$ trap-ledger plant price 2025-01-01 30
steam costs 30.00 a tonne from 2025-01-01
$ trap-ledger plant steam-off --area Heating --from 2025-05-01 --to 2025-09-30
recorded a shutdown of area Heating from 2025-05-01 to 2025-09-30
$ trap-ledger plant steam-off --area Heating --from 2026-04-16
recorded a shutdown of area Heating from 2026-04-16
$ trap-ledger plant steam-on --area Heating --from 2026-10-01
removed the shutdown of area Heating from 2026-10-01
$ trap-ledger plant shutdowns
place,name,first_day,last_day
area,Heating,2025-05-01,2025-09-30
area,Heating,2026-04-16,2026-09-30
$ trap-ledger plant losses --to 2026-03-31
trap,area,condition,surveyed,first_day,last_day,kg_per_day
H1,Heating,failed_open,2026-03-02,2025-10-01,2026-03-31,427.510
T1,Boiler house,failed_open,2026-03-01,2025-08-30,2026-03-31,427.510
T2,Laundry,leaking,2026-03-02,2025-08-31,2026-03-31,151.731
$ trap-ledger plant report --to 2026-03-31 --by area --by year
area,year,trap_days,steam_kg,cost
Boiler house,2025,124,53011.240,1590.92
Boiler house,2026,90,38475.900,1154.70
Heating,2025,92,39330.920,1180.36
Heating,2026,90,38475.900,1154.70
Laundry,2025,123,18662.913,559.65
Laundry,2026,90,13655.790,409.50
total,,609,201612.663,6049.83
$ trap-ledger plant bill --to 2026-03-31
issued bill 1, to 2026-03-31
$ trap-ledger plant bill --to 2026-04-30
issued bill 2, to 2026-04-30
$ trap-ledger plant show-bill 2
trap,area,trap_days,steam_kg,cost
H1,Heating,15,6412.650,192.45
T1,Boiler house,30,12825.300,384.90
T2,Laundry,30,4551.930,136.50
total,,75,23789.880,713.85
$ trap-ledger plant bill --to 2026-05-15 --area Laundry
issued bill 3, to 2026-05-15, for area Laundry
$ trap-ledger plant bills
bill,to,trap_days,steam_kg,cost,area
1,2026-03-31,609,201612.663,6049.83,
2,2026-04-30,75,23789.880,713.85,
3,2026-05-15,15,2275.965,68.25,Laundry
```

| Command | What it does |
|-|-|
| `load ROUND FILE` | Loads a round, with one row for each trap. A condition is `good`, `failed_open`, `failed_closed` or `leaking`. Load a repair as a `good` row on its day. No date may be later than tomorrow in UTC, here or in a correction. |
| `correct ROUND FILE` | Replaces or adds the entries that the file lists, and leaves the round's others. |
| `strike ROUND TRAP`, `withdraw ROUND` | Removes one entry, or a whole round. |
| `price DATE PRICE`, `remove-price DATE` | Sets the price of a tonne of steam from that day on, or removes it. |
| `steam-off PLACE --from DATE [--to DATE]` | Adds those days to a place's shutdowns. PLACE is one of `--plant`, `--area NAME` and `--trap TAG`. Both dates are included, and may be in the future. Without `--to`, there's no end. |
| `steam-on PLACE --from DATE [--to DATE]` | Takes those days out of that place's shutdowns, and no other place's. So it can end, shorten, split or undo one. |
| `losses [--from DATE] --to DATE` | Lists each run of days on which a trap lost steam. Both dates are included. |
| `report [--from DATE] --to DATE` | Totals the loss, billed or not, `--by` any of `trap`, `area`, `month`, `quarter` and `year`. `--trap` and `--area` narrow it. It records nothing. |
| `bill --to DATE [--area NAME]` | Charges for all the loss to that day that no earlier bill has, in the whole plant or in one area. If a correction or a shutdown has changed what was billed, it charges or credits the difference. |
| `rounds`, `show ROUND`, `prices`, `shutdowns`, `bills`, `show-bill NUMBER` | Print what the ledger holds, as CSV. |

A quoted cell, such as a note, may have several lines. But stray quotes, such as ditto marks, can make
several rows pass for one. So **a file is refused if quotes join two lines that each look like a row,**
and the message gives the line where the quote opens. A line looks like a row if it has as many commas
as the header, or a condition and a number among its cells, or if its first quote is a ditto mark
after a comma. Commas inside quotes count here. If a real note is refused, put it on one line.

A new tag, area or round name is refused if it differs from another only in capitals, spaces or
hidden characters, as ST1 does from ST 1. But ST-1 and ST1 are two traps, since no program can tell
whether they're one, and so are tags with like letters from two alphabets. A repair that's loaded
under one doesn't end the other's loss. So that you can see such a slip, `load` prints
`new trap: TAG` for each trap that no round had until then, unless the ledger had no rounds.
Likewise `load` and `correct` print `new area: NAME`, since a loss in Laundy isn't on Laundry's bill.

A trap's steam is off on a day if the plant, the trap, or the area to which that day's loss would be
billed is shut down. Such a day isn't in `losses`, a report or a bill, and needs no price. A shutdown
never moves an onset or ends a failure, so the loss resumes when the steam is back. One that's
forgotten could hide a failure for years. So `load` and `correct` print `steam is off: TAG` for each
entry that's failed open or leaking, above 0 bar, on a day when its steam is recorded as off.

Enter the line's working pressure, even if the gauge read 0 because the steam was off, and record the
days off as a shutdown. A trap that's entered at 0 bar loses nothing, even once the steam is back. So
`load` and `correct` print `no pressure: TAG` for each entry that's failed open or leaking at 0 bar.

The notices follow the usual line in this order: `new trap`, `new area`, `steam is off`,
`no pressure`. There are none if nothing changed, and the command still exits with 0.

An area's bill leaves the other areas' charges and credits for a later bill, and needs prices only
for its own days of loss. It may be dated before another area's bill, but not before one of its own or
the whole plant's. A bill for the whole plant can't be dated before any other. All bills share one run
of numbers, and `bills` gives each one's area, which is empty for the whole plant.

A correction or a new round can move days that have been billed from one area to another. So that
they aren't billed twice, the new area's bill is refused until the old area has its credit. Bill the
old area again, to the same date if you like, or bill the whole plant, which settles both. If those
print `no change`, the refusal stays until the plant is billed to a date that has something to charge.

It exits with 1 if it refuses a command, 2 for a wrong command line, 3 if the ledger's files can't be
read or written or are damaged, and 4 if its output was lost. After a crash or a 3, run the command
again: no change is made twice.

To back a ledger up, copy its whole folder while no command is changing it. changes.count says how
many changes the log has to hold, so a copy that was cut short is refused. If there's no better copy,
you can accept the loss by writing a lower number there, as in `echo 0 > plant/changes.count`. The
ledger then has each change that's whole before the cut, and any bills that were lost will be charged
again. A further loss can't be seen until the next change raises the count, so it's better to write
the number of changes that the refusal says the log has.

That rescue needs a log that has lost only its end, and still has its first change. If it's cut
earlier or damaged elsewhere, restore a backup. The refusal then says so, or says that the log has 0
changes, and accepting that loss leaves no ledger.

A version from before there were shutdowns can't open a ledger that has ever had one. Nor can a
version from before `bill --area` open one in which this version has issued any bill, even for the
whole plant.

Every command reads the whole ledger. With 10,000 traps and 30 rounds, each takes under a second.

## The layers
src/rules has the billing rules, which use no files and import no other layer: start at
timeline.stet, steam.stet, shutdowns.stet, billing.stet and moved_days.stet. src/storage keeps the
log, and src/command drives them both.

## What's proved
The proofs start once a command has read the ledger and its file, and stop before anything is printed.
So it isn't proved that every row of a file is read, or that the command line, today's date or the
disk is read rightly. They take each spelling of a tag or an area to be a different one, so a trap
with two tags can be billed twice. A sum that overflowed would stop the command, and isn't ruled out.

- An onset is midway between two surveys, on the earlier day if the gap is odd, and never before the
  first or after the second. After a good survey, a trap is failed from the next survey's onset and
  no sooner, and stays so until it's found good. No failure reaches past a good survey.
- A day's steam is NOTES.md's formula, to the nearest gram. A trap that's good, failed closed or at
  no pressure loses nothing.
- No day on which a trap's steam is off is a day of loss, however shutdowns overlap. Every other day
  loses just what it would with no shutdowns.
- Each day of a period on which a trap lost steam is in exactly one listed loss, and no other day is.
- Each day costs the price that was last set on or before it, to the nearest cent.
- A new bill and the ledger's earlier ones add up to exactly what's owed, in days, steam and money,
  for each trap and area that it covers. What's owed is each day's loss up to the bill's date, counted
  once, from the ledger's rounds, prices and shutdowns. An area's bill has no line for another area.
  The `bill` command gives that bill, unaltered, to the ledger that it was drawn from.
- No trap-day is ever charged to two areas at once. An area counts as charged for the days that it
  was losing when its latest bill, or the plant's, was issued, up to that bill's date.
- The check on `--area`'s name is only tested. Apart from that, a bill is refused just when:
  - Its date is in the future.
  - One of its days of loss has no price.
  - It's dated before a bill that shares an area with it. The latest such date is given.
  - It's an area's bill that isn't empty, and another area counts as charged for one of its days.
    Which trap and area the refusal names is only tested. It isn't proved that billing that area or
    the plant clears the refusal, and a bill that prints `no change` doesn't.
- A report's rows add up to each day of the losses that were asked about, however they're grouped.
  It's refused if one of those days has no price. Which row a day goes in is only tested.
- Each change does just what the table above says to the entries, the rounds, the prices and the
  shutdowns. The checks on new names, and on the name given to `steam-off`, are only tested. Apart
  from those, a change is refused just when it corrects a round or removes something that isn't there,
  or loads over a round that differs. Nothing is then altered.
- No change alters or removes an issued bill.
- One place's shutdowns are kept in order, and no two of them overlap or touch.
- Two ledgers that hold the same rounds, prices and shutdowns lose steam on the same days and owe the
  same, whatever corrections led there. That their reports have the same rows is only tested.
- A file that's accepted as a round has no survey later than tomorrow. That a sound file is accepted
  is only tested.
- The traps and areas that are found for `new trap` and `new area` are just those in the file that no
  round has. The traps for `steam is off` are just those that are failed open or leaking, above 0 bar,
  on a day when their steam is off, and those for `no pressure` just those that are so at 0 bar. The
  order of the lists, that no name is in one twice, and when they're printed, are only tested.
- A change is at most one record of the log, which reads back as the change that the ledger accepted.
  Storage calls it made only once the log has confirmed it and changes.count has been saved. The
  number that's saved there is only tested.

## What's checked as it runs
- Names, dates and numbers are checked as they're read, and new names against those in the ledger.
- Every command that reads the ledger checks the log's checksums, that each record is a change that
  the rules accept, and that there are as many as changes.count says. NOTES.md's rule 7 says which
  losses that can't show.

## What's only tested
- Each row of a report, by trap, area, month, quarter and year. Reports and bills are compared with a
  day-by-day model, on generated histories that have every kind of change, and reports with those
  from loading the corrected rounds fresh.
- That replaying the log gives the ledger back, and that a ledger from before changes.count opens.
- That each command that writes, including a ledger's first, happens wholly or not at all, and lasts
  if it was reported, under simulated kills, power losses and disk failures. A load is tried under
  real kills too.
- That a log that's cut short or has a byte changed is refused, unless no change is affected, and so
  is a copy that lacks files that it needs. Its files are then left as they were.
- That a log that's cut at any byte after its first change is rescued once the loss is accepted, even
  if a crash or another command interrupts that. The rescue relies on how server/wal lays out its
  files, which isn't documented, so these tests would show if a new version of Stet changed that.
- That hidden characters, other capitals or other spaces don't make one trap or area into two, even
  while only a shutdown has its name.
- That empty rows and ignored columns don't change what's loaded, and that no other row is skipped.
- That stray quotes in any columns don't lose a row, even a short one, and that ordinary notes load.
  A line so faulty that it doesn't look like a row can still pass for part of a note.
- That commands which run at once act as if they took turns.
- Reading and writing CSV, the totals that are printed, the command line and the exit codes.
