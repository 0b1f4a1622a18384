# Reviews

## 2027-01-08, at a9283ab
Two bugs, both in rare cases. Neither is in `cancel --not-loaded` itself.

**Tried** on the built program, with days made to pass by moving back every date in the desk's files:
- 1,200 random desks of up to 160 steps each, with every trade, delays, positions and uneven tables, against a
  separate checker of reach, waiting, clashes, marks, begun voyages and refusals that change nothing. It
  found no fault. 1,164 of its cancellations were of a voyage that had begun.
- Odd names, customers, dates, deadlines and CSV; tables from pipes; linked folders and files; lost,
  outdated and cut files; test/run.sh's races and kills; and test/large.py (1.4 s at the slowest).
- Not tried: a real power cut, a real change of the clock, or several Unix accounts.

### Bugs
Both start in an empty folder, on 2027-01-08 or later, with days.csv a copy of examples/sailing-days.csv.

**1. If a late ship's file is lost, a voyage that's held back past its discharge day vanishes without warning.**
These files stand for Aurora, delayed before a voyage whose days have since gone by.

```sh
firm init days.csv
echo '{"name":"aurora","position":{"port":"rotterdam","day":"2027-01-18"},"cargoes":["crude"],"is_late":true}' > desk/ships/aurora.json
echo '{"name":"crude","offers":[{"id":"crude/1","ship":"aurora","terms":{"customer":"Acme","voyage":{"load":{"port":"bonny","day":"2026-12-23"},"discharge":{"port":"rotterdam","day":"2027-01-06"}},"deadline":"2026-12-10T00:00:00Z"},"status":{"agreed":"2026-12-09T09:00:00Z"}}]}' > desk/cargoes/crude.json
printf 'from,to,days\nRotterdam,Bonny,30\n' > slow.csv
firm schedule               # lists crude/1, 40 days late
firm sailing-days slow.csv  # refused: crude/1 stands in the way
rm desk/ships/aurora.json
firm schedule
firm sailing-days slow.csv
```

- Right: the last two exit 4 and name crude/1. NOTES.md says that they stop "at a promise that its ship's
  file doesn't list" unless her voyages are over, and this one hasn't begun (rule 12).
- Seen: both exit 0. `schedule` prints nothing, and the table that was just refused is taken (rule 7).
- Rebuilding her as README.md says then makes it final. After `add-ship aurora rotterdam 2027-01-18` and
  the same `delay`, she's "free", `postpone` says "the loading day has passed", and `cancel --not-loaded`
  says "the voyage is over". Acme's voyage, never sailed, can't be postponed, canceled or offered again.

**2. With a row from a port to itself, a ship at sea can't be reported where her schedule already has her.**

```sh
echo Houston,Houston,1 >> days.csv
firm init days.csv
echo '{"name":"aurora","position":{"port":"rotterdam","day":"2026-12-16"},"cargoes":["crude"]}' > desk/ships/aurora.json
echo '{"name":"crude","offers":[{"id":"crude/1","ship":"aurora","terms":{"customer":"Acme","voyage":{"load":{"port":"bonny","day":"2026-12-30"},"discharge":{"port":"houston","day":"2040-01-20"}},"deadline":"2026-12-10T00:00:00Z"},"status":{"agreed":"2026-12-09T09:00:00Z"}}]}' > desk/cargoes/crude.json
firm schedule aurora  # aurora: free at houston 2040-01-20
firm position aurora houston 2040-01-20
firm delay aurora houston 2040-01-20
```

- Right: both are taken. That position breaks no promise and cuts nothing short (rule 5). It's also the one
  that README.md tells a trader to give, to get past a refused `cancel --not-loaded`.
- Seen: both exit 1 with "crude/1 stands in the way: from houston 2040-01-20 to houston 2040-01-20 is 0 days,
  and sailing takes 1". A day later is taken.

### For the owner to decide
README.md or NOTES.md names each of these, and each was seen. Days count from the first command, with the
sample table, and Aurora free at Rotterdam on day 0 and agreed to load crude at Bonny on day 14.

1. **The ticket's own case can still be refused** (the open question in NOTES.md). The crude is for Houston
   on day 34, and she's offered from there on day 36, with a reply by day 30. On day 16, `cancel --not-loaded`
   says that she "must leave rotterdam", though she's at Bonny. `position` and `delay` at Bonny are refused
   too. The way round works, but the trader has to record a false position.
2. **The same old position can hide a miss.** The crude is for Rotterdam on day 28, where she loads again that
   day. On day 16 the cancellation is taken, and that offer can still be accepted, though from Bonny she'd be
   two days late. Her schedule only says that she needs a position. If she was late, the next voyage loses
   its mark, and the heading doesn't ask for a position. If none is given, that voyage begins on its day, and
   can't then be postponed.
3. **Canceling in the wrong order can't be undone.** She's late, and two marked voyages are past their
   discharge days. Canceling the first makes the second, never sailed, over at once and without a word.
   It can't then be canceled, and its cargo can't be offered again.
4. **Rebuilding a late ship's file begins her held-back voyages.** On day 16, with the crude held back,
   `add-ship` and then `delay` both refuse her true position, and the crude can no longer be postponed.
   So README.md's "report her delay again" doesn't restore her.
5. **A delay that's reported the day after loading is refused,** and so is a postponement. The only way to
   later days is `cancel --not-loaded`, a position, and a new offer.
6. **A backup can cost an acceptance.** One typed before the deadline, while `flock desk` was held until
   after it, was recorded as expired.
7. **An old copy of a ship's file lets her be promised twice.** Two offers for the same days were both
   accepted. Only the whole fleet's `schedule`, and not hers, warned of it.
8. **Removing a retired ship's file, which NOTES.md allows, locks her cargoes.** For one that was merely
   declined on her, `history` and an offer on another ship say that there's no such ship.
9. **A clock that's set back to the loading day lets a plain `cancel` take a voyage that had begun.** Rule 14
   makes no exception for that.

## 2027-01-08, at 3e47a7d
A second look at the same code, where the review above didn't go. One small bug, which loses nothing.

**Tried** on the built program. Days passed by changing the time that the process got from the kernel, so
the files were the program's own.
- A kill, an I/O error and a full disk at each open, read, write, sync, rename and lock of eight commands
  (2,538 runs, by strace). Each left all of the change or none, or only a ship that needs a position.
- Twelve traders at once for 38,622 commands, with deadlines under a second away. No promises clashed, no
  acceptance or expiry was taken back, and no command took over 0.6 s.
- 52,000 cargoes, most of them long over, with 2,000 overdue offers: 1 s at the slowest.
- Marks as answers come in; tables that change after she has sailed; a lost, edited or miscoded table;
  restoring README.md's backup; a desk inside another; odd desk paths and options; the years 0 and 9999.
- Not tried: a real power cut, or several Unix accounts.

### Bug
**While any ship is late, `sailing-days` can't replace a table that's damaged so that it isn't UTF-8.**
Start in an empty folder, with days.csv a copy of examples/sailing-days.csv.

```sh
firm init days.csv
firm add-ship aurora rotterdam 2040-03-01
firm offer crude aurora --to Acme --load bonny 2040-03-15 --discharge houston 2040-04-04 --reply-by 2040-02-20T17:00:00Z
firm delay aurora rotterdam 2040-03-04
printf 'S\350te,Bonny,12\n' >> desk/sailing-days.csv  # Sète, saved in Latin-1
firm sailing-days days.csv
```

- Right: "the table has been replaced". NOTES.md says that if a late ship's table is "lost or damaged, the next
  one decides". It's replaced if no ship is late, or if the damage is a short row, such as `Sete,Bonny`.
- Seen: exit 4, "desk/sailing-days.csv: it isn't UTF-8 text". `position` fails the same way, so her lateness
  can't be ended first. Removing the table and running `init` gets past it.

### For the owner to decide
Each was seen, and none is in the list above. Days count as they do there. Unless it says otherwise, Aurora
is free at Rotterdam on day 0, and agreed to carry crude from Bonny on day 14 to Houston on day 34.

1. **Accepting a marked offer can wipe out its mark.** Her only promise is an offer to load at Bonny on day
   20, open until day 10. Delayed to Rotterdam on day 3, she's shown "4 days late" for it. It's accepted on
   day 10, and the mark goes, since an agreed voyage is counted from day 3. If she waited for the answer, she's
   still 4 days late. On day 21 the voyage has begun, and `postpone` is refused. This follows README.md's
   count, but needs no mistake by anyone. Should she set out no earlier than the acceptance?
2. **A plain `cancel` can take a laden ship's voyage, if she loaded late.** She's delayed one day, and sails
   with the crude before anyone records a postponement. On day 20 it's still held back. `delay` to her true
   position, Houston on day 35, marks it "41 days late". Postponing it by the one day is then refused ("would
   be 40 days late") until the old position is put back, and `cancel` takes it without `--not-loaded`.
3. **Unpacking the backup over the desk lets her be promised twice.** Back up as README.md shows, agree the
   crude, and run `tar xf desk.tar`. The crude's file stays, beside her old one. A clashing voyage was then
   offered and accepted, and only the fleet's `schedule` warned. This is 7 above, reached by what looks like
   "restore the whole folder". README.md could say to move the desk aside first.
4. **A table can be taken that she can't possibly keep.** She has lain at Rotterdam since day -100, and the
   crude is agreed on day 0. A table with 40 days to Bonny is taken that same day, and her schedule shows
   nothing wrong. She's taken to have left 26 days before the offer was made.
5. **A faster table hides that she has sailed.** On day 3, Rotterdam to Bonny is cut to 11 days, and the crude
   is canceled. She had to leave on day 0, but needs no position, and an offer to load at Rotterdam that day
   is taken. That fits README.md's test for having sailed, but not the aim of rule 9.
6. **Replacing a late ship's lost table can bring back a voyage that's over.** She's delayed one day, and the
   crude is postponed to match. On day 40 the table is lost, and `init` is given one with 15 days to Bonny.
   She's back at Rotterdam on day 1, and a plain `cancel` takes the delivered crude. Rule 14 has no exception.
7. **The desk's own table is believed, however it got there.** With its last two bytes cut off, so that 20
   became 2, an offer from Bonny to Houston in 3 days was taken. An edit made in place stays in force after
   `sailing-days desk/sailing-days.csv` refuses it. README.md doesn't warn against editing it.
8. **A ship that discharges early can't be reported free.** With discharge agreed for day 40 and done on day
   36, `position` and `delay` both refuse Houston on day 36. The advice in NOTES.md for holding a loading
   window makes early ends usual.
9. **A table needs rows for passages that she'll never sail.** With only Rotterdam to Bonny and Bonny to Houston,
   an offer from Houston after the agreed crude is refused: there are "no sailing days from rotterdam to houston".
10. **One look at the desk while the clock is ahead ends its offers for good.** After `schedule` with the clock
    a year on, an acceptance four days before the true deadline was refused as expired. That's rule 2's price.
11. **Turkish capitals make a second name.** The cargoes İzmit and izmit were each offered on a ship, and Işık
    and IŞIK were added as two ships, though NOTES.md says that names ignore case.
