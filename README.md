# Trap Survey Ledger

This program is for a plant's energy team. It keeps the team's steam trap surveys in a folder, works
out how much steam the failed traps have lost, and bills what that cost.

Nobody knows the day on which a trap failed. So a failure's onset is put midway between the trap's
last good survey and the one that found it, and the failure lasts until a survey finds the trap good
again. [NOTES.md](NOTES.md) has the formula, and the finer rules that this page leaves out.

## Your first bill
Build the program with `stet build -o tmp/trap-ledger`, and put that file on your PATH. Each survey
round is a CSV file with a row for each trap. Save these two:

```console
$ cat 2025.csv
trap,date,area,orifice_mm,pressure_barg,condition
T1,2025-03-01,Boiler house,3,7,good
T2,2025-03-02,Laundry,4.763,3.5,good
$ cat 2026.csv
trap,date,area,orifice_mm,pressure_barg,condition
T1,2026-03-01,Boiler house,3,7,failed_open
T2,2026-03-02,Laundry,4.763,3.5,leaking
```

Load each round under a name, and set the price of a tonne of steam. The first argument, `plant`, is
the ledger's folder, which the first `load` or `price` creates.

```console
$ trap-ledger plant load 2025 2025.csv
journal: changes wasn't in plant, so a new empty one was created there
loaded 2025: 2 entries, from 2025-03-01 to 2025-03-02
$ trap-ledger plant load 2026 2026.csv
loaded 2026: 2 entries, from 2026-03-01 to 2026-03-02
$ trap-ledger plant price 2025-01-01 30
steam costs 30.00 a tonne from 2025-01-01
```

The line about a journal goes to standard error, and says that a new ledger was started. The journal
is the ledger's log of changes. If you see that line when you already have a ledger, check that you
typed its folder rightly.

Now ask what has been lost, and bill it:

```console
$ trap-ledger plant report --to 2026-03-31 --by area --by year
area,year,trap_days,steam_kg,cost
Boiler house,2025,124,53011.240,1590.92
Boiler house,2026,90,38475.900,1154.70
Laundry,2025,123,18662.913,559.65
Laundry,2026,90,13655.790,409.50
total,,427,123805.843,3714.77
$ trap-ledger plant bill --to 2026-03-31
issued bill 1, to 2026-03-31
$ trap-ledger plant show-bill 1
trap,area,trap_days,steam_kg,cost
T1,Boiler house,214,91487.140,2745.62
T2,Laundry,213,32318.703,969.15
total,,427,123805.843,3714.77
```

A report records nothing, so two reports that overlap both show the days that they share. A bill is
recorded, and charges only what earlier bills haven't. It has no first day, since a new round can put
an onset in a period that has been billed already.

## What you can rely on
It's proved that each onset, and each day's steam and cost, follow the rules. It's also proved that the
bills add up to what's owed, with no day of loss charged twice, so long as each trap has just one tag.
Reading your files, sorting a report's days into its rows, printing the answers and surviving a crash
are only tested. [What's proved](#whats-proved) and [What's only tested](#whats-only-tested) have the
full lists.

## Commands
| Command | What it does |
|-|-|
| `load ROUND FILE` | Loads a round. A condition is `good`, `failed_open`, `failed_closed` or `leaking`. Load a repair as a `good` row on its day. |
| `correct ROUND FILE` | Replaces or adds the entries that the file lists, and leaves the round's others. |
| `strike ROUND TRAP`, `withdraw ROUND` | Removes one entry, or a whole round. |
| `price DATE PRICE`, `remove-price DATE` | Sets the price of a tonne of steam from that day on, or removes it. The day may be in the future. |
| `losses [--from DATE] --to DATE` | Lists each run of days on which a trap lost steam. Both dates are included. |
| `report [--from DATE] --to DATE` | Totals the loss, past or future, billed or not, `--by` any of `trap`, `area`, `month`, `quarter` and `year`. `--trap` and `--area` narrow it. |
| `bill --to DATE [--area NAME]` | Charges for the loss to that day, in the whole plant or in [one area](#bills-for-one-area). The day can't be after today in UTC. If a correction or a shutdown has changed what was billed, it charges or credits the difference. |
| `steam-off`, `steam-on` | Adds days to a place's [shutdowns](#shutdowns), or takes them out. |
| `rounds`, `show ROUND`, `prices`, `shutdowns`, `bills`, `show-bill NUMBER` | Prints what the ledger holds, as CSV. |

A file that's loaded under two names can cancel a correction to one of them. Withdraw the copy.

The program exits with 1 if it refuses a command, 2 for a wrong command line, 3 if the ledger's files
can't be read or written or are damaged, and 4 if its output was lost. After a crash or a 3, run the
command again. No change is made twice.

Every command reads the whole ledger. With 10,000 traps and 30 rounds, each takes under a second.

## Shutdowns
A trap loses nothing while its steam is off. Record those days with `steam-off`, and take them out
again with `steam-on`. Here the laundry closes until further notice, and opens again on 1 May:

```console
$ trap-ledger plant steam-off --area Laundry --from 2026-04-16
recorded a shutdown of area Laundry from 2026-04-16
$ trap-ledger plant steam-on --area Laundry --from 2026-05-01
removed the shutdown of area Laundry from 2026-05-01
$ trap-ledger plant shutdowns
place,name,first_day,last_day
area,Laundry,2026-04-16,2026-04-30
```

Each command takes one of `--plant`, `--area NAME` and `--trap TAG`, then `--from DATE`, and `--to DATE`
if there's an end. Both dates are included, and may be in the future. `steam-on` can end, shorten,
split or undo that place's shutdown, and leaves every other place's. **Without `--to`, it also removes
that place's later shutdowns.**

A trap's steam is off on a day if the plant, the trap, or the area to which that day's loss would be
billed is shut down. Such a day isn't in `losses`, a report or a bill, and needs no price. A shutdown
never moves an onset, ends a failure or sets a survey aside, so the loss resumes when the steam is back.

In a survey, enter the line's working pressure, even if the gauge read 0 because the steam was off. A
trap that's entered at 0 bar loses nothing, even once the steam is back.

## Bills for one area
An area's bill leaves the other areas' charges and credits for a later bill, and needs prices only for
its own days of loss. All bills share one run of numbers, and the plant's have no area in this list:

```console
$ trap-ledger plant bill --to 2026-05-15 --area Laundry
issued bill 2, to 2026-05-15, for area Laundry
$ trap-ledger plant bills
bill,to,trap_days,steam_kg,cost,area
1,2026-03-31,427,123805.843,3714.77,
2,2026-05-15,30,4551.930,136.50,Laundry
```

An area's bill may be dated before another area's, but not before one of its own or the whole plant's.
A bill for the whole plant can't be dated before any other.

A correction or a new round can move days that have been billed from one area to another. So that
they aren't billed twice, the new area's bill is refused until the old area has its credit. Bill the
old area again, to the same date if you like, or bill the whole plant, which settles both. That has
three limits:

- If those bills print `no change`, the refusal stays until the plant is billed to a date that has
  something to charge.
- Two areas that swap billed traps each wait for the other, until the plant is billed.
- A tag that's corrected along with its area is charged to both areas until the old one, or the plant,
  is billed again.

## Notices
`load` and `correct` point out entries that may be slips. These notices follow the usual line, in this
order. There are none if nothing changed, and the command still exits with 0.

| Notice | When it's printed | Why to check it |
|-|-|-|
| `new trap: TAG` | A load has a trap that no round had until then. | A repair that's loaded under ST1 doesn't end ST-1's loss. |
| `new area: NAME` | The file has an area that no round had until then. | A loss in Laundy isn't on Laundry's bill. |
| `steam is off: TAG` | An entry is failed open or leaking, above 0 bar, on a day when its steam is recorded as off. | A shutdown that nobody ended could hide a failure for years. |
| `no pressure: TAG` | An entry is failed open or leaking at 0 bar. | The trap loses nothing until it has a pressure. |

A ledger's first round gets no `new trap` or `new area` notice, so a mistyped area or a quoted ditto
mark there passes unseen. The same goes for a round that's loaded once all the others are removed.

## Refused files
One fault refuses a whole file, and the message says what it is. Besides a cell that can't be read,
these are the faults to know of.

**A survey is dated later than tomorrow in UTC.**

**A new tag, area or round name differs from another only in capitals, spaces or hidden characters,**
as ST1 does from ST 1. But ST-1 and ST1 are two traps, since no program can tell whether they're one,
and so are tags with like letters from two alphabets.

**Quotes join two lines that each look like a row.** A quoted cell, such as a note, may have several
lines, but stray quotes, such as ditto marks, can make several rows pass for one. The message gives
the line where the quote opens. A line looks like a row if it has as many commas as the header, or a
condition and a number among its cells, or if its first quote is a ditto mark after a comma. Commas
inside quotes count here. If a real note is refused, put it on one line. A line so faulty that it
doesn't look like a row can still pass for part of a note.

## Backups
To back a ledger up, copy its whole folder while no command is changing it. The file changes.count
says how many changes the log has to hold, so a copy that was cut short is refused.

If there's no better copy, you can accept the loss by writing a lower number there, as in
`echo 0 > plant/changes.count`. The ledger then has each change that's whole before the cut, and any
bills that were lost will be charged again. A further loss can't be seen until the next change raises
the count, so it's better to write the number of changes that the refusal says the log has.

That rescue needs a log that has lost only its end, and still has its first change. If it's cut
earlier or damaged elsewhere, restore a backup. The refusal then says so, or says that the log has 0
changes, and accepting that loss leaves no ledger.

A version from before there were shutdowns can't open a ledger that has ever had one. Nor can a
version from before `bill --area` open one in which this version has issued any bill, even for the
whole plant.

## What's proved
The proofs start once a command has read the ledger and its file, and stop before anything is printed.
So it isn't proved that every row of a file is read, or that the command line, today's date or the
disk is read rightly. They take each spelling of a tag or an area to be a different one, so a trap
with two tags can be billed twice. A sum that overflowed would stop the command, and isn't ruled out.

- An onset is midway between two surveys, on the earlier day if the gap is odd, and never before the
  first or after the second. After a good survey, a trap is failed from the next survey's onset and
  no sooner, and stays so until it's found good. No failure reaches past a good survey.
- A day's steam is NOTES.md's formula, to the nearest gram. A trap that's good, failed closed or at
  no pressure loses nothing.
- No day on which a trap's steam is off is a day of loss, however shutdowns overlap. Every other day
  loses just what it would with no shutdowns.
- Each day of a period on which a trap lost steam is in exactly one listed loss, and no other day is.
- Each day costs the price that was last set on or before it, to the nearest cent.
- A new bill and the ledger's earlier ones add up to exactly what's owed, in days, steam and money,
  for each trap and area that it covers. What's owed is each day's loss up to the bill's date, counted
  once, from the ledger's rounds, prices and shutdowns. An area's bill has no line for another area.
  The `bill` command gives that bill, unaltered, to the ledger that it was drawn from.
- No trap-day is ever charged to two areas at once. An area counts as charged for the days that it
  was losing when its latest bill, or the plant's, was issued, up to that bill's date.
- The check on `--area`'s name is only tested. Apart from that, a bill is refused just when:
  - Its date is in the future.
  - One of its days of loss has no price.
  - It's dated before a bill that shares an area with it. The latest such date is given.
  - It's an area's bill that isn't empty, and another area counts as charged for one of its days.
    Which trap and area the refusal names is only tested. It isn't proved that billing that area or
    the plant clears the refusal, and a bill that prints `no change` doesn't.
- A report's rows add up to each day of the losses that were asked about, however they're grouped.
  It's refused if one of those days has no price. Which row a day goes in is only tested.
- Each change does just what this page says to the entries, the rounds, the prices and the
  shutdowns. The checks on new names, and on the name given to `steam-off`, are only tested. Apart
  from those, a change is refused just when it corrects a round or removes something that isn't there,
  or loads over a round that differs. Nothing is then altered.
- No change alters or removes an issued bill.
- One place's shutdowns are kept in order, and no two of them overlap or touch.
- Two ledgers that hold the same rounds, prices and shutdowns lose steam on the same days and owe the
  same, whatever corrections led there. That their reports have the same rows is only tested.
- A file that's accepted as a round has no survey later than tomorrow. That a sound file is accepted
  is only tested.
- The traps and areas that are found for `new trap` and `new area` are just those in the file that no
  round has. The traps for `steam is off` are just those that are failed open or leaking, above 0 bar,
  on a day when their steam is off, and those for `no pressure` just those that are so at 0 bar. The
  order of the lists, that no name is in one twice, and when they're printed, are only tested.
- A change is at most one record of the log, which reads back as the change that the ledger accepted.
  Storage calls it made only once the log has confirmed it and changes.count has been saved. The
  number that's saved there is only tested.

## What's checked as it runs
- Names, dates and numbers are checked as they're read, and new names against those in the ledger.
- Every command that reads the ledger checks the log's checksums, that each record is a change that
  the rules accept, and that there are as many as changes.count says. NOTES.md's rule 7 says which
  losses that can't show.

## What's only tested
Tests show these only for the cases that they try.

- Each row of a report is right, by trap, area, month, quarter and year. Reports and bills are compared
  with a day-by-day model, on generated histories that have every kind of change, and reports with
  those from loading the corrected rounds fresh.
- Replaying the log gives the ledger back, and a ledger from before changes.count opens.
- Each command that writes, including a ledger's first, happens wholly or not at all, and lasts
  if it was reported, under simulated kills, power losses and disk failures. A load is tried under
  real kills too.
- A log that's cut short or has a byte changed is refused, unless no change is affected, and so
  is a copy that lacks files that it needs. Its files are then left as they were.
- A log that's cut at any byte after its first change is rescued once the loss is accepted, even
  if a crash or another command interrupts that. The rescue relies on how server/wal lays out its
  files, which isn't documented, so these tests would show if a new version of Stet changed that.
- Hidden characters, other capitals or other spaces don't make one trap or area into two, even
  while only a shutdown has its name.
- Empty rows and ignored columns don't change what's loaded, and no other row is skipped.
- Stray quotes in any columns don't lose a row, even a short one, and ordinary notes load.
- Commands which run at once act as if they took turns.
- CSV and the command line are read rightly, and the output, its totals and the exit codes are right.
- This page's examples run as they're shown.

## The code
- src/rules has the billing rules, which use no files and import no other layer. Start at
  timeline.stet, steam.stet, shutdowns.stet, billing.stet and moved_days.stet.
- src/storage keeps the log, and src/command drives them both.
- A module's tests are beside it. src/end_to_end tests the whole command, with a file for each subject,
  and the scripts in test/ try the built program.
