# Reviews

## 2027-01-08, at a9283ab
Two bugs, both in rare cases. Neither is in `cancel --not-loaded` itself.

**Tried** on the built program, with days made to pass by moving back every date in the desk's files:
- 1,200 random desks of up to 160 steps each, with every trade, delays, positions and uneven tables, against a
  separate checker of reach, waiting, clashes, marks, begun voyages and refusals that change nothing. It
  found no fault. 1,164 of its cancellations were of a voyage that had begun.
- Odd names, customers, dates, deadlines and CSV; tables from pipes; linked folders and files; lost,
  outdated and cut files; test/run.sh's races and kills; and test/large.py (1.4 s at the slowest).
- Not tried: a real power cut, a real change of the clock, or several Unix accounts.

### Bugs
Both start in an empty folder, on 2027-01-08 or later, with days.csv a copy of examples/sailing-days.csv.

**1. If a late ship's file is lost, a voyage that's held back past its discharge day vanishes without warning.**
These files stand for Aurora, delayed before a voyage whose days have since gone by.

```sh
firm init days.csv
echo '{"name":"aurora","position":{"port":"rotterdam","day":"2027-01-18"},"cargoes":["crude"],"is_late":true}' > desk/ships/aurora.json
echo '{"name":"crude","offers":[{"id":"crude/1","ship":"aurora","terms":{"customer":"Acme","voyage":{"load":{"port":"bonny","day":"2026-12-23"},"discharge":{"port":"rotterdam","day":"2027-01-06"}},"deadline":"2026-12-10T00:00:00Z"},"status":{"agreed":"2026-12-09T09:00:00Z"}}]}' > desk/cargoes/crude.json
printf 'from,to,days\nRotterdam,Bonny,30\n' > slow.csv
firm schedule               # lists crude/1, 40 days late
firm sailing-days slow.csv  # refused: crude/1 stands in the way
rm desk/ships/aurora.json
firm schedule
firm sailing-days slow.csv
```

- Right: the last two exit 4 and name crude/1. NOTES.md says that they stop "at a promise that its ship's
  file doesn't list" unless her voyages are over, and this one hasn't begun (rule 12).
- Seen: both exit 0. `schedule` prints nothing, and the table that was just refused is taken (rule 7).
- Rebuilding her as README.md says then makes it final. After `add-ship aurora rotterdam 2027-01-18` and
  the same `delay`, she's "free", `postpone` says "the loading day has passed", and `cancel --not-loaded`
  says "the voyage is over". Acme's voyage, never sailed, can't be postponed, canceled or offered again.

**2. With a row from a port to itself, a ship at sea can't be reported where her schedule already has her.**

```sh
echo Houston,Houston,1 >> days.csv
firm init days.csv
echo '{"name":"aurora","position":{"port":"rotterdam","day":"2026-12-16"},"cargoes":["crude"]}' > desk/ships/aurora.json
echo '{"name":"crude","offers":[{"id":"crude/1","ship":"aurora","terms":{"customer":"Acme","voyage":{"load":{"port":"bonny","day":"2026-12-30"},"discharge":{"port":"houston","day":"2040-01-20"}},"deadline":"2026-12-10T00:00:00Z"},"status":{"agreed":"2026-12-09T09:00:00Z"}}]}' > desk/cargoes/crude.json
firm schedule aurora  # aurora: free at houston 2040-01-20
firm position aurora houston 2040-01-20
firm delay aurora houston 2040-01-20
```

- Right: both are taken. That position breaks no promise and cuts nothing short (rule 5). It's also the one
  that README.md tells a trader to give, to get past a refused `cancel --not-loaded`.
- Seen: both exit 1 with "crude/1 stands in the way: from houston 2040-01-20 to houston 2040-01-20 is 0 days,
  and sailing takes 1". A day later is taken.

### For the owner to decide
README.md or NOTES.md names each of these, and each was seen. Days count from the first command, with the
sample table, and Aurora free at Rotterdam on day 0 and agreed to load crude at Bonny on day 14.

1. **The ticket's own case can still be refused** (the open question in NOTES.md). The crude is for Houston
   on day 34, and she's offered from there on day 36, with a reply by day 30. On day 16, `cancel --not-loaded`
   says that she "must leave rotterdam", though she's at Bonny. `position` and `delay` at Bonny are refused
   too. The way round works, but the trader has to record a false position.
2. **The same old position can hide a miss.** The crude is for Rotterdam on day 28, where she loads again that
   day. On day 16 the cancellation is taken, and that offer can still be accepted, though from Bonny she'd be
   two days late. Her schedule only says that she needs a position. If she was late, the next voyage loses
   its mark, and the heading doesn't ask for a position. If none is given, that voyage begins on its day, and
   can't then be postponed.
3. **Canceling in the wrong order can't be undone.** She's late, and two marked voyages are past their
   discharge days. Canceling the first makes the second, never sailed, over at once and without a word.
   It can't then be canceled, and its cargo can't be offered again.
4. **Rebuilding a late ship's file begins her held-back voyages.** On day 16, with the crude held back,
   `add-ship` and then `delay` both refuse her true position, and the crude can no longer be postponed.
   So README.md's "report her delay again" doesn't restore her.
5. **A delay that's reported the day after loading is refused,** and so is a postponement. The only way to
   later days is `cancel --not-loaded`, a position, and a new offer.
6. **A backup can cost an acceptance.** One typed before the deadline, while `flock desk` was held until
   after it, was recorded as expired.
7. **An old copy of a ship's file lets her be promised twice.** Two offers for the same days were both
   accepted. Only the whole fleet's `schedule`, and not hers, warned of it.
8. **Removing a retired ship's file, which NOTES.md allows, locks her cargoes.** For one that was merely
   declined on her, `history` and an offer on another ship say that there's no such ship.
9. **A clock that's set back to the loading day lets a plain `cancel` take a voyage that had begun.** Rule 14
   makes no exception for that.
