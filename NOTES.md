# Notes
README.md explains the words that are used here.

## Rules that must always hold
1. Unless she's shown as late, every ship could honor all her promises together, including travel between
   them. No trade, table or position puts an offer out of reach of a ship that sets out today.
2. Late or not, no two of a ship's promises clash, even if her file is an old copy.
3. For as long as an offer is open, a ship that isn't late can wait for the answer and still load in time.
   Only an offer that was on file before this was checked may break it.
4. An acceptance and an expiry never both win, even if the clock is set back.
5. A cargo is never promised twice, and nobody is held to terms other than those they accepted.
6. A substitution, a postponement or a cancellation happens whole or leaves the original standing, and the
   history still shows the acceptance and its terms.
7. An offer that fits is recorded, and so is a table or a position that breaks no promise. A refusal names
   what really stands in the way.
8. What a trader was told is recorded stays recorded, through a kill, a power cut or another trader's command.
9. A ship that's late, or may have sailed for a voyage that she no longer has, takes no new promise until a
   position is taken. Only `delay` makes her late. Postponing a voyage that she has isn't a new promise.
10. While a voyage is marked, neither it nor any later one begins. No mark counts on her leaving for a voyage
    before it was accepted.
11. After its loading day, no voyage is canceled without `--not-loaded`. None is canceled once it's over.

## Other rules

### Days, routes and names
- Days are whole days in UTC. A ship may arrive on the day that she loads, and sail or load again on the day
  that discharge ends. Discharge is on a later day than loading, with at least the sailing days between them.
- Loading is on one day, and not in a window. To hold a window, give its first day, and the day on which
  discharge would end if loading began on its last. Time in port goes into the discharge day too.
- A row of the table serves both ways unless the way back has its own, and staying in a port takes no days
  unless a row says so. A route with no row can't be sailed, and isn't pieced together from others.
- A voyage has to fit with each upcoming promise, and not just its neighbors, since those may lapse or move.
- Names ignore extra spaces, and are shown in lower case. They have at most 200 bytes, with no slash, control
  character or leading dot. A cargo that's offered or a ship that's added can't have an invisible character in
  its name, and a new customer or rate can't be only spaces and invisible characters.

### Offers and answers
- A deadline has to be in the future, and no later than the end of the loading day. At the deadline itself the
  offer has expired, so a deadline at midnight makes the day before its last day.
- An acceptance counts when its command has the locks, so one that waits for a lock or a backup until the
  deadline is too late. One that's in time is never refused for the schedule.
- The desk can't take an offer back. It ends only by an answer, a counteroffer or its deadline.
- A counteroffer gets the next number and holds the ship, whichever side proposed it. If it doesn't fit, the
  old offer stands, so decline that if the desk won't hold the ship.
- A substitution keeps the number, so an acceptance that races with it still counts. The customer's consent
  and the new ship's size are left to the trader.
- Repeating an acceptance, a substitution or a cancellation succeeds and changes nothing, even if a canceled
  cargo has been offered again. Repeating a postponement is refused, and so is accepting a voyage that was
  canceled or postponed.
- `expire` lists only the offers that it ends itself, and stops at the first damaged file.

### Waiting for an answer
- She has to be able to wait at each port where she may be: where her last upcoming agreed voyage before the
  offer ends, or else where she's next free, and where each open offer in between ends. To send her ahead
  anyway, first report her position at the loading port.
- A deadline is judged only against the offer's own loading, even if waiting for it leaves a detour as her only
  way to a later agreed voyage.
- An offer on file that she can't wait for stands, and can be accepted. It holds up a table, her position, and
  its own counteroffer or move. It holds up another cargo's trade only over a waiting port that the trade adds.
- This refusal comes only if nothing else refuses the command. It gives the earliest day by which any ship
  concerned must leave. It lists the offer and the promise that leaves her at that port, unless that's the one
  being traded or its discharge day is over.

### Tables and positions
- A table or a position is refused unless each open offer that it concerns could be made anew today. A past
  position that passes is recorded with its own day, but a refusal counts from the day that she can set out.
- Once a voyage has begun, she's next free where it ends, unless her position is later. No delay or table makes
  it upcoming again.
- Neither a position nor a delay can cut short a voyage that has begun. Staying where it ends, from its
  discharge day on, never does, whatever the table says of staying in that port.
- A new table counts for the whole passage of a voyage that's under way. If that will end late, report her
  position first.
- If an old copy's position can't be reached from a voyage under way, a new voyage has to be in reach from both.

### Moving, canceling and postponing an agreed voyage
- Unless she's late, a move or a cancellation is refused if she'd then miss another promise that was in reach,
  or couldn't wait for an answer. That, or a mistake, is reported before the new ship's need of a position.
- After its loading day, even a held-back voyage can't be moved, or canceled without `--not-loaded`, since she
  may have loaded late.
- A voyage that's canceled after it began no longer says where she's free. If that refuses the cancellation,
  deal with the other promise first. Or report her free where and when the voyage was to end, cancel it, and
  then give her true position by `delay`.
- A postponed voyage gets the next number and a later loading day, which may be past. It has to be sailable,
  leave time for each promise that came after it, and have no mark. So postpone a tight run of voyages last first.
- `postpone` first refuses an offer that isn't a standing agreed voyage, then reports a mistake in the days, and
  then refuses a voyage that has begun.
- She may have sailed for a voyage if it has begun, or if it's her first upcoming agreed one and she couldn't
  reach it by setting out today. A kill may leave her needing a position with the trade not made.
- Her need of a position lasts until one is taken, even the same one. Meanwhile her promises can be answered,
  moved, canceled or postponed, and she's counted from where she was last free.

### A late ship
- She's counted as sailing her promises in order from where she's next free. She sets out once she's free, but
  no earlier than an open offer's last day, or the day of an agreed voyage's first acceptance. A voyage that
  loads late ends as many days late. From a missing route on, the mark is "out of reach".
- A `delay` that would be taken as a position is one. Any other makes her late, even if she only couldn't wait
  for an answer, and she stays late with no marks. If she waited for an answer, end it with the day that she
  really leaves, since a position takes the marks away.
- Her promises can be answered, and a held-back one still holds up a position.
- A held-back voyage begins once nothing holds it back, and is over at once if its discharge day has passed. So
  cancel it before the one that holds it back.
- A new table needn't get her to her upcoming promises or let her wait, but each has to be sailable and fit with
  the others. Hers is the only schedule that needs the table.

### Files that are lost, damaged or out of date
- A cargo's file that's lost or damaged stops trading in that cargo, and on a ship that lists it, which includes
  moving an agreed voyage off her. A damaged one also stops a ship that it names, as a promise that her file
  lacks would. It stops no other ship.
- A promise that her file lacks stops her schedule, her position or delay, and any trade that gives her a voyage
  or postpones one. Answers, cancellations and moves off her still work.
- That ends once the offer expires or the voyage is over, going by whether that file has her late. A voyage
  that's over still counts when she's given another.
- `sailing-days` and the fleet's `schedule` stop at any damaged file of a ship or a cargo, and at any promise that
  its ship's file doesn't list. If her file is missing, an offer that's on file as open stops them only through
  its discharge day.
- A ship's file that's damaged stops all new cargoes, since it may list one whose file is lost. While her file
  is lost, a cargo that was last offered on her can't be traded or looked up.
- `add-ship` and `init` check the promises that stand, as for any position or table, but `init` can't check a ship
  whose file is lost. If `add-ship` then finds the table too slow for her, remove it and give `init` another.
