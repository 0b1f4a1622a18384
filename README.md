# One Ship, One Promise

`firm` keeps a tanker desk from making firm offers that its ships can't all honor. Each command locks
the cargo and the ship, and checks the voyage against her other promises and a table of sailing days.
Then it records the offer, or names the promise that stands in its way.

## Running it
Build it with `stet build -o tmp/firm`, and put that on your PATH.

```console
$ firm init examples/sailing-days.csv
the desk is ready
$ firm add-ship Aurora Rotterdam 2040-03-01
aurora: free at rotterdam 2040-03-01
$ firm add-ship Borea Bonny 2040-03-10
borea: free at bonny 2040-03-10
$ firm offer crude Aurora --to Acme --load Bonny 2040-03-15 --discharge Houston 2040-04-08 --reply-by 2040-02-20T17:00:00Z
crude/1: aurora for Acme, bonny 2040-03-15 to houston 2040-04-08, open until 2040-02-20T17:00:00Z
$ firm offer diesel Aurora --to Bolt --load Rotterdam 2040-04-20 --discharge Bonny 2040-05-08 --reply-by 2040-02-20T17:00:00Z
firm: crude/1 stands in the way: from houston 2040-04-08 to rotterdam 2040-04-20 is 12 days, and sailing takes 16
  crude/1: aurora for Acme, bonny 2040-03-15 to houston 2040-04-08, open until 2040-02-20T17:00:00Z
$ firm counter crude/1 --rate "WS 85"
crude/2: aurora for Acme at WS 85, bonny 2040-03-15 to houston 2040-04-08, open until 2040-02-20T17:00:00Z
$ firm substitute crude/2 Borea
crude/2: borea for Acme at WS 85, bonny 2040-03-15 to houston 2040-04-08, open until 2040-02-20T17:00:00Z
```

Aurora is now free for the diesel. `firm COMMAND --help` has each command's options.

| Other commands | |
|-|-|
| `firm accept crude/2`, or `decline` | Records the customer's answer. |
| `firm schedule`, `firm schedule Aurora` | Lists what the ships have promised. |
| `firm history crude` | Lists a cargo's offers, and how each ended. |
| `firm expire` | Ends and lists overdue offers. Other commands end those they meet, so this is optional. |
| `firm position Aurora Houston 2040-03-20` | Reports where and when a ship is next free. |
| `firm delay Aurora Rotterdam 2040-03-04` | Reports that even if she'd miss a promise. |
| `firm postpone crude/2 2040-03-18 2040-04-10` | Records later days that the customer has agreed. |
| `firm cancel crude/2` | Records that the customer has released us from a voyage. |
| `firm cancel crude/2 --not-loaded` | The same, after the loading day of a voyage that wasn't loaded. |
| `firm sailing-days examples/sailing-days.csv` | Replaces the table. |

The exit code is 0 if it's done, 1 if it's refused, 2 for a mistake in the command, 3 if a lock stayed
busy for all of `--wait` (30 s), and 4 for trouble with a file. After a 4 or a kill, the change was
made completely or not at all, and `history` or `schedule` shows which for a trade. (A trade that
wasn't made can still leave a ship needing a position, as below.) A 101 or a 141 can mean that the
change was made, but its answer couldn't be printed.

## When a ship can set out
An idle ship can set out today at the earliest, however long she has been free. A new table or position
is refused unless each open offer that it concerns could be made anew today. A voyage that's under way
has to fit the table too: if it will end late, report her position first.

She also has to be able to wait for each answer. An offer's last day is the day, in UTC, of the last
instant before its deadline, so midnight belongs to the day before. Setting out on that day, she has to
load in time from every port where she may be waiting:
- where her last upcoming agreed voyage before it ends, or if there's none, where she's next free;
- where each open offer between there and this one ends.

An offer, counteroffer, substitution, table or position that would break this is refused, as in "aurora
must leave rotterdam by 2027-01-08 to load at bonny 2027-01-22, before the deadline". To send her ahead
anyway, first report her position at the loading port.

An offer that's already on file and breaks this stands, and can be accepted even once she can't reach
it. It holds up a table or her position, but holds up another cargo's trade only over a waiting port
that the trade adds.

A ship is still taken to leave in time for an agreed voyage that she keeps, and so for whatever
follows it. Those are counted from the day that she was free, even if it's past, and `firm` can't tell
whether she really left. So an agreed voyage can't be moved off her if, setting out today, she'd then
miss an open offer that follows it and was in reach.

Once her first upcoming agreed voyage is moved off her, she needs a new position if she could no longer
reach its loading by setting out today. Until one is taken, even the same one, her schedule says so,
and an offer, counteroffer or substitution that would give her a promise is refused. Her other promises
stand, and can be answered or moved. A move that's refused changes nothing. A kill may leave her needing
a position with the voyage unmoved, but never moved with her free to be offered.

## When a ship runs late
`delay` is the same as `position`, except that her upcoming promises can't refuse it. If they would have,
she's *late* until a position is taken. Her schedule then begins "aurora: running late", and the section
above gives way to these rules:
- Each promise that she'd miss is marked, as in ", 3 days late". She sails them in order from where she's
  next free, setting out as soon as she's free, but for an open offer no earlier than its last day, and for an
  agreed voyage no earlier than the day (UTC) of its acceptance, which a postponed one keeps. A voyage that
  loads late ends as many days late. From a missing route on, the mark is ", out of reach".
- While a voyage is marked, neither it nor any later one begins. They stay upcoming after their loading
  days, so they can still be postponed, or canceled with `--not-loaded`, and still hold up a position.
- She can't be given a promise. Those that she has can be answered, and none holds up moving or canceling
  another.
- A new table needn't get her to her upcoming promises, but each has to be sailable and fit with the others.

## Postponing and canceling
Both are for an upcoming agreed voyage, whether or not its ship is late or needs a position. Either leaves
her needing one if a move would have, with the same caveat about a kill. The history keeps the acceptance
and its terms.

`cancel` frees the cargo, and is refused if the ship would refuse to have the voyage moved off her. It can
safely be repeated. Once the loading day is over it says "the loading day has passed", even of a voyage that's
held back, since she may have loaded late.

`cancel --not-loaded` is the trader's word that nothing was loaded. It takes a held-back voyage at any time,
even after its discharge day. It also takes a voyage that has begun, through its discharge day, and after
that says "the voyage is over". A voyage that had begun no longer counts toward where or when she's next
free, and she needs a new position. Unless she's late, it's refused if, from where she's then free, she'd
miss another promise or couldn't wait for an answer. To get past that, deal with the promise first. Or
report her free where and when the voyage was to end, cancel it, and then give her true position by `delay`.

`postpone` gives the voyage the next number and a later loading day, which may be past. It's refused unless
the voyage can be sailed, she can go on from it to each promise that came after it, and it wouldn't be
marked. So postpone a tight run of voyages last first.

## The desk's folder
It's `--desk DIR`, or `$FIRM_DESK`, or ./desk. Traders share it on one Linux machine, and each has to
be able to write everything in it.

- `cargoes/NAME.json` has a cargo's offers. A promise is nowhere else, so even a substitution takes
  effect in one rename, and there's nothing to repair after a crash. An earlier release can't read one
  that has a canceled or postponed voyage.
- `ships/NAME.json` has a ship's position, whether she needs a new one or is late, and the cargoes that
  may hold her. An earlier release may ignore that she needs one or is late, and drop it when it saves her.
- `locks/` has a folder to flock for each ship and cargo, so trades on different ones run side by side.
  Replacing the table, or listing the whole fleet, locks the desk's own folder. So can a backup:
  `flock desk tar cf desk.tar desk`.

To restore a backup, have every trader stop, and move the desk aside before you unpack it:

```sh
mv desk desk.old && tar xf desk.tar && firm schedule
```

Before trading again, enter whatever was promised or reported since the backup, which
`firm --desk desk.old schedule` shows if those files can still be read.

Never unpack a backup over the desk, or restore a ship's file alone. An old copy of her file hides her newer
position, her need of one, or her being late, and `firm` can't tell. It does notice a promise that the file
lacks. Until that voyage is over, her schedule, her position or delay, and any offer, counteroffer,
substitution or postponement that gives her a voyage stop with exit code 4 and name it. Answers,
cancellations and moves off her still work. `sailing-days` and the whole fleet's `schedule` stop for it
until her file is rebuilt.

To rebuild a ship's file, set it aside outside the desk and run `add-ship`, which finds her promises.
If two of them clash, put the file back and move one to another ship first. Rebuild her file too after
you restore one of her cargoes, or to give up a lost one that you have no copy of. `add-ship` never makes
a ship late, and takes each voyage whose loading day has passed to have begun. So add a late ship with a
position that fits, and then report her delay again. That can't restore her once a held-back voyage's loading
day has passed: the voyage then counts as begun, can't be postponed, and after its discharge day can't be
canceled.

Keep a retired ship's file. Without it, `sailing-days` and the whole fleet's `schedule` stop with exit code 4
for as long as an agreed voyage that wasn't canceled names her, however old it is.

## What's proved
The proofs go by the desk's files and this machine's clock, and not by where a ship really is. So one
that needs a position is counted from where she was last free. And if the clock is set back, a voyage
that has begun can count as upcoming again.

A ship *can honor* her promises if she can sail them all in time. She sets out today at the earliest,
except that she's taken to have left in time for an agreed voyage and what follows it.

About a ship's schedule (src/schedules.stet):
- If she can honor her promises, then whichever offers are accepted, she reaches each voyage in time
  from the one before. If the first is an open offer, she can leave for it today.
- A new, countered or substituted promise passes her schedule's check exactly when she can reach it and
  sail it, it fits with her other promises, and she neither is late nor needs a position. If her position
  can't be reached from a voyage under way, the new one has to be in reach from both. A promise
  that's found in its way really clashes with it.
- Moving or canceling an agreed voyage passes her check exactly when she's late, or every other promise
  that was in reach still is.
- A postponement passes exactly when it can be sailed, she can go on from it to each promise that came
  after it, and it wouldn't be marked. It makes no two upcoming promises clash.
- If she isn't late and could honor her promises, she still can after any trade that passes one of those
  three checks, and after an open offer ends or moves away.
- When a voyage begins, she can still sail the rest if she could before, setting out when and where it ends.
- She counts as having sailed for a voyage exactly when no upcoming agreed voyage comes before it,
  and she couldn't reach its loading by setting out today.
- If she isn't late, a voyage that's canceled after it began no longer holds her or says where she's
  free. She always counts as having sailed for it.
- A new table or position passes exactly when she can honor her upcoming promises, and can finish a
  voyage that's under way in time to be where she's next free. A position also mustn't cut short a voyage
  that has begun, which staying where it ends never does. A table needn't get a late ship to her upcoming
  promises, but each has to be sailable and fit with the others.

About a late ship (src/delays.stet, src/schedules.stet):
- From a given start, the count under "When a ship runs late" is done correctly. She reaches a promise with
  no mark in time from the one before, even setting out on an open offer's last day. No mark, or lack of
  one, counts on her leaving for an agreed voyage before the day of its acceptance. That her schedule
  carries those marks is only tested. So the rules below go by the marks that it does carry.
- After its loading day, a voyage is upcoming exactly when her schedule marks it or an earlier one. One
  that's recorded as begun stays begun, whatever the position and the table.

About waiting for an answer (src/waiting.stet). This is a second check, on a table, a position, or any trade
that gives a ship a promise or takes an agreed voyage from her. A late ship has to pass it only for a position:
- A table or a position passes exactly when, setting out on each open offer's last day, she loads in time
  from every port where she may be waiting.
- A trade passes exactly when that's true of the offer that it gives her, and of any waiting port that it
  adds for her other offers.
- If she can wait in that sense, then whenever a customer accepts in time, and whichever other offers are
  accepted, she can set out that day and load in time.
- That stays so when an offer is accepted, ends or moves away, when a voyage is postponed, and as the
  days pass for a ship that can sail her promises.

About a cargo's offers (src/offers.stet, src/requests.stet):
- A cargo has at most one promise, and an offer's terms never change.
- An open offer can be accepted exactly when its deadline hasn't come, and expired exactly when it has.
- An offer's first outcome is final, so an acceptance and an expiry never both win. The one exception is
  that an agreed voyage may be canceled or postponed, and it then keeps the time of its acceptance.
- Only an agreed voyage is canceled or postponed, and an attempt that fails changes no offer. The voyage
  in a postponed one's place has the next number, loads later, and keeps all its terms but the days.
- A substitution changes the promise's ship and nothing else about it, or fails and changes no offer.
- An acceptance or a decline changes only the outcome of the offer that it names.
- A counteroffer has the terms that it gives, and keeps the ship, the customer and all the other terms.

About what the commands check and save (src/desk.stet, src/main.stet). "Both checks" are the one on her
schedule and the one on waiting:
- A promise with a new ship or new terms is saved only after it has passed both checks and been
  listed in that ship's file. A postponement has to pass its own check instead, and be on her schedule.
- After its loading day, no voyage is canceled without `--not-loaded`.
- A voyage that has begun is never moved or postponed, and never canceled once its discharge day is over.
- An agreed voyage is moved or canceled only after the ship that it leaves has passed both checks.
- If she counts as having sailed for a voyage that's moved, canceled or postponed, she's saved as needing
  a position. That comes after all the checks, and before the trade is saved.
- A table is saved only after each ship that was found has passed both checks with it, and a new
  position only after it has passed both. A `delay` that leaves her late only has to agree with a voyage
  that has begun.
- Only `delay` makes a ship late. One that's late or needs a position can't be offered again until a
  position has passed both checks.
- Each check uses the day on the clock, read after the locks were taken, and every standing promise of
  that ship in the cargoes that her file lists. (`add-ship` reads all the cargoes that it finds.) It uses
  her saved position and the saved table, unless it's checking a new one.
- A check on a voyage that she's given also uses her promises in every other cargo that's found, apart from
  a damaged one that doesn't name her. Neither that trade nor a `position` or `delay` is saved if one of
  those promises has a discharge day that isn't over.
- An offer that's left out of a check for its deadline has first been saved as expired.
- A ship's file is saved with every cargo that was found to hold her.
- A trade that succeeds has saved what was asked for, and kept the terms and outcomes that it read.
- The check that `sailing-days` and the fleet's `schedule` begin with passes only if the ship of each agreed
  voyage that was found has a file.
- A cargo with no file counts as new only if none of the ships that were found lists it.
- Nothing writes a file except through the functions that these rules cover.

## What's only tested
The proofs stop at src/store.stet: they go by what it loads and what it's asked to save.
- That a file reads back as it was saved, that every ship's and cargo's file is found, and that the
  right locks are held for long enough. So it's only tested that the steps above add up to a desk
  whose files always keep the rules. The tests race commands, set the clock back, and try a kill, a
  power cut and a failing disk at each file operation. test/run.sh races real processes.
- That a command is refused only with reason, from start to finish. Months of random trades, tables,
  positions and delays are compared with a model. That also sails each ship from today, for every way that
  her offers could be answered, to see that she misses nothing unless she's shown as late.
- That a late ship's schedule has the marks of the count, from where she's next free and by the desk's
  table, and that the voyages she has begun are recorded at each delay and before each new table.
- That a table, a position or a delay that succeeds has saved what was given.
- Where a late ship is next free once a voyage that wasn't loaded is canceled.
- That a refused command changes no file, beyond ending the overdue offers that it meets.
- Which refusal is given when several apply, and which day and promises it names for a late deadline.
- That a new table and the schedules notice a ship's file that's lost or out of date, and that a voyage
  that it lacks still stops her while it's held back.
- Reading names, the table and the command line, and the messages.

A cargo's file is checked against its rules each time that it's read. Sharing a desk between several
Unix accounts hasn't been tried.
