# One Ship, One Promise

`firm` is a Linux command for the traders on a tanker chartering desk. A firm offer commits a ship to a
cargo if the customer accepts before a deadline, so two careless offers can commit her to be in two places
at once. `firm` checks each offer against her other promises and a table of sailing days. It then records
the offer, or names the promise that stands in its way. Several traders can use it at the same time.

## Trying it
From the top of this project, run `stet build -o tmp/firm` and `export PATH="$PWD/tmp:$PATH"`. Then make a
desk, add two ships, and offer one of them for a cargo of crude:

```console
$ firm init examples/sailing-days.csv
the desk is ready
$ firm add-ship Aurora Rotterdam 2040-03-01
aurora: free at rotterdam 2040-03-01
$ firm add-ship Borea Bonny 2040-03-10
borea: free at bonny 2040-03-10
$ firm offer crude Aurora --to Acme --load Bonny 2040-03-15 --discharge Houston 2040-04-08 --reply-by 2040-02-20T17:00:00Z
crude/1: aurora for Acme, bonny 2040-03-15 to houston 2040-04-08, open until 2040-02-20T17:00:00Z
```

Aurora can't be offered for diesel as well, because she couldn't get back from Houston in time:

```console
$ firm offer diesel Aurora --to Bolt --load Rotterdam 2040-04-20 --discharge Bonny 2040-05-08 --reply-by 2040-02-20T17:00:00Z
firm: crude/1 stands in the way: from houston 2040-04-08 to rotterdam 2040-04-20 is 12 days, and sailing takes 16
  crude/1: aurora for Acme, bonny 2040-03-15 to houston 2040-04-08, open until 2040-02-20T17:00:00Z
```

Acme counters on the rate, and the desk gives the crude to Borea, which frees Aurora for the diesel. Then
Acme accepts. Only the time of the acceptance will differ when you run this.

```console
$ firm counter crude/1 --rate "WS 85"
crude/2: aurora for Acme at WS 85, bonny 2040-03-15 to houston 2040-04-08, open until 2040-02-20T17:00:00Z
$ firm substitute crude/2 Borea
crude/2: borea for Acme at WS 85, bonny 2040-03-15 to houston 2040-04-08, open until 2040-02-20T17:00:00Z
$ firm offer diesel Aurora --to Bolt --load Rotterdam 2040-04-20 --discharge Bonny 2040-05-08 --reply-by 2040-02-20T17:00:00Z
diesel/1: aurora for Bolt, rotterdam 2040-04-20 to bonny 2040-05-08, open until 2040-02-20T17:00:00Z
$ firm accept crude/2
crude/2: borea for Acme at WS 85, bonny 2040-03-15 to houston 2040-04-08, agreed at 2027-01-08T09:30:00Z
$ firm schedule
aurora: free at rotterdam 2040-03-01
  diesel/1: aurora for Bolt, rotterdam 2040-04-20 to bonny 2040-05-08, open until 2040-02-20T17:00:00Z
borea: free at bonny 2040-03-10
  crude/2: borea for Acme at WS 85, bonny 2040-03-15 to houston 2040-04-08, agreed at 2027-01-08T09:30:00Z
```

## The words used here
- A **promise** is an offer that's still open, or a voyage that has been agreed. A **trade** is any command
  that makes, answers or changes one.
- A ship's **position** is the port and the day at which a trader says that she's next free.
- A ship can **honor** her promises if she can sail them all in time, whichever offers are accepted. She
  sets out today at the earliest, except that she's taken to have left in time for an agreed voyage, and
  so for whatever follows it.
- She can **wait for an answer** if she could leave on the last day of the offer and still load in time.
- A voyage is **upcoming** until it **begins**, which is normally once its loading day has passed. It's
  then **under way** through its discharge day, and after that it's **over**.
- A ship is **late** if `delay` has given her a position that her promises would have ruled out. Her
  schedule then **marks** each promise that she'd miss, as in "3 days late".
- A marked voyage, and every later one of hers, is **held back**. It stays upcoming after its loading day.
- A ship **needs a position** once a voyage that she may have sailed for is moved, canceled or postponed.

`firm` gives a ship a new promise only if she can honor it and wait for the answer. It gives her none while
she's late or needs a position, and a `position` that's taken ends both. [NOTES.md](NOTES.md) has the finer rules.

## The other commands
| Command | What it does |
|-|-|
| `firm decline diesel/1` | Records that the customer has turned an offer down. |
| `firm expire` | Ends and lists the overdue offers. Other commands end those that they meet, so this is optional. |
| `firm history crude` | Lists a cargo's offers, and how each one ended. |
| `firm schedule Borea` | Lists one ship's promises. |
| `firm position Borea Bonny 2040-03-12` | Reports where and when a ship is next free, unless she'd miss a promise. |
| `firm delay Borea Bonny 2040-03-18` | Reports that even if she'd miss an upcoming promise, which makes her late. |
| `firm postpone crude/2 2040-03-18 2040-04-10` | Records later days that the customer has agreed for an upcoming voyage. |
| `firm cancel crude/3` | Records that the customer has released the desk from a voyage, up to its loading day. |
| `firm cancel crude/3 --not-loaded` | Does so until the voyage is over, on the trader's word that nothing was loaded. |
| `firm sailing-days examples/sailing-days.csv` | Replaces the table, unless a ship would miss a promise. |

`firm COMMAND --help` gives each command's options. The exit code is 0 if the command is done, 1 if it's
refused, 2 for a mistake in it, 3 if a lock stayed busy for all of `--wait` (30 seconds), and 4 for trouble
with a file. After a 4 or a kill, the change was made completely or not at all, and `history` shows which for
a trade. A 101 or a 141 can mean that the change was made, but that its answer couldn't be printed.

## The desk's folder
The desk is the folder that `--desk` or `$FIRM_DESK` names, or else ./desk. Traders share it on one machine,
and each has to be able to write everything in it. It holds the table, a file for each cargo with its offers,
a file for each ship with her position and a list of her cargoes, and the locks. If the table is lost, run
`init` again.

### Backing up
This waits for the commands that are running, and keeps others out until it's done:

```sh
flock desk tar cf desk.tar desk
```

### Restoring a backup
1. Have every trader stop.
2. Move the desk aside before you unpack: `mv desk desk.old && tar xf desk.tar && firm schedule`
3. Before trading again, enter whatever was promised or reported since the backup.
   `firm --desk desk.old schedule` shows it, if those files can still be read.

Never unpack a backup over the desk, or restore a ship's file alone. `firm` notices a promise that an old
copy of her file lacks, and stops with exit code 4. But it can't tell that the copy hides a newer position,
her need of one, or her being late.

### Rebuilding a ship's file
Do this if her file is lost or out of date, after you restore one of her cargoes, or to give up a lost cargo
that you have no copy of.

1. If desk/ships/NAME.json is there, set it aside outside the desk.
2. Run `firm add-ship` with her position. It finds her promises in the cargoes' files.
3. If it says that two of them clash, put the file back, move one to another ship, and start again.

Add a late ship with a position that fits, and then report her delay again. That can't restore a held-back
voyage whose loading day has passed. It then counts as begun, so it can't be postponed, or canceled once it's over.

Keep a retired ship's file. Without it, `sailing-days` and the whole fleet's `schedule` stop for as long as
an agreed voyage names her, however old it is.

## Limits
- Keep nothing else in the desk's folders. A stray "Crude copy.json" among the cargoes stops every ship's
  offers and schedule, with exit code 4.
- Don't edit the desk's own table in place, since it's believed without a check. Give a new one to
  `sailing-days`. If the desk's table isn't UTF-8 and a ship is late, remove it and run `init`.
- A table is CSV, and its header is `from,to,days` in lower case. It needs a row from where a ship is next
  free to each of her later loading ports, even one that she'll reach by another voyage.
- A ship that isn't late is counted to an agreed voyage from the day that she was free, even if that was
  before it was agreed. So report her position before you give a slower table.
- A ship that discharges early can't be reported free before the agreed day.
- Names ignore case, but Turkish capitals make a second name. İzmit and izmit are two cargoes.
- Whether a voyage is over goes by this machine's clock, so setting that back can make it upcoming again.
  If a late ship's table is lost, it also goes by the new table.
- An earlier release can't read a cargo that has a canceled or postponed voyage, and may forget that a ship is
  late or needs a position.

## What's proved
The proofs go by the desk's files and the clock, and not by where a ship really is.

**A ship isn't promised more than she can do.**
- If she isn't late and can honor her promises, she still can after any trade that passes her checks, and
  after an open offer ends or moves away. When a voyage begins, she can sail the rest from where it ends.
- If she can wait for her answers, then whenever a customer accepts in time, she can set out that day and
  load in time. Answers, postponements and, if she can sail her promises, the passing days don't change that.
- A new promise passes her schedule's check exactly when she can reach it and sail it, it fits with her other
  promises, and she neither is late nor needs a position. The checks on waiting, a move, a cancellation, a
  postponement, a table and a position also refuse no more than their rules ask.
- A late ship's marks are counted correctly from a given start, and never count on her leaving for a voyage
  before it was accepted. After its loading day, a voyage is upcoming exactly when it or an earlier one is
  marked, and one that's recorded as begun stays begun.

**A customer gets what was agreed.**
- A cargo has at most one promise, and an offer's terms never change.
- An open offer can be accepted exactly until its deadline, and an acceptance and an expiry never both win.
  The first outcome is final, except that an agreed voyage may be canceled or postponed.
- A substitution changes a promise's ship and nothing else about it, or else changes no offer. A counteroffer
  changes only the terms that it gives, and a postponement changes only the days.
- After its loading day, no voyage is moved, or canceled without `--not-loaded`. None is postponed once it has
  begun, or canceled once it's over.

**No command goes round the checks.**
- A promise is made, moved, postponed or canceled only after the checks for that trade have passed, and a
  trade that succeeds has saved what was asked for.
- A position is saved only after its ship has passed her checks, and a table only after every ship that was
  found has. A `delay` that leaves her late only has to agree with a voyage that has begun.
- Each check reads the clock after taking the locks, and uses every promise in the cargoes that her file
  lists. An offer that it leaves out for its deadline has first been saved as expired.
- She's given no voyage, and no `position` or `delay` is saved, while her file lacks a promise whose
  discharge day isn't over. That covers each cargo that's found and can be read.
- If she counts as having sailed for a voyage that's moved, canceled or postponed, she's saved as needing a
  position before the trade is. Only `delay` makes her late, and only a position that passes ends either state.
- A cargo with no file counts as new only if none of the ships that were found lists it.

## What's only tested
The proofs go by what src/store.stet loads and what it's asked to save. So these things are only tested:
- Files read back as they were saved, every file is found, and the right locks are held for long enough. So
  it's only tested that the proved steps add up to a desk whose files always keep the rules. The tests race
  commands, set the clock back, and try a kill, a power cut and a failing disk at each file operation.
- A whole command is refused only with reason, and then changes no file, beyond ending overdue offers. Months
  of random commands are compared with a separate model of the desk.
- A table, a position or a delay that succeeds has saved what was given.
- A late ship's schedule carries the marks that were counted from where she's next free, even after a
  cancellation. The voyages that she has begun are recorded at each delay and before each new table.
- A new table and the schedules notice a ship's file that's lost or out of date, and a held-back voyage that it
  lacks still stops her.
- Names, the table and the command line are read correctly, and each refusal names the right thing.

A cargo's file is checked against its rules each time that it's read. Sharing a desk between several Unix
accounts hasn't been tried.

`stet prove` checks the proofs, and `stet test --scripts` runs the tests. Those of whole commands are in
src/scenarios/, with a file for each subject.
