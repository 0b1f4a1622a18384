# Notes

## Rules that must always hold
What 1, 7 and 8 say of reaching a promise, or waiting for an answer, holds unless she's shown as late.

1. Every ship could honor all her open offers and agreed voyages together, including travel between
   them, whichever of the offers are accepted. No command puts an offer out of reach of a ship that
   sets out today, whether she gains a promise or gives one up.
2. An acceptance and an expiry never both win, even if the clock is set back.
3. Substituting a ship either moves the whole promise or leaves the original standing.
4. A cargo is never promised twice, and nobody is held to terms other than those they accepted.
5. An offer that fits is recorded, and so is a table or a position that breaks no promise. A refusal
   names what really stands in the way.
6. What a trader was told is recorded stays recorded, through a kill, a power cut or another trader's
   command.
7. After a table or a position is taken, the ships it concerns can still honor all their open offers
   and agreed voyages. Each open offer is judged as a new one on its terms would be that day.
8. For as long as an offer is open, the ship can wait for the answer and still load in time, however
   the days pass. Only an offer that was on file before this was checked may break it.
9. A ship that may have sailed for a voyage she no longer has takes no new promise until her position
   is reported. Postponing a voyage that she has isn't a new promise.
10. Only `delay` makes a ship late, and she then takes no new cargo until a position is taken.
11. Late or not, no two of a ship's promises clash.
12. While a voyage is marked, neither it nor any later one begins.
13. A postponement or a cancellation happens whole or not at all, and the history still shows the
    acceptance and its terms.
14. After its loading day, no voyage is canceled without `--not-loaded`. None is canceled once it's over.
15. An old copy of a ship's file never lets her be given a promise that clashes with one on file.
16. A late ship's marks never count on her leaving for a voyage before it was accepted.

## Other rules
- Days are whole days in UTC. A ship may arrive on the day that she loads, and sail or load again on
  the day that discharge ends. Time in port is for the trader to include in the discharge day.
- Loading is on one day, and not in a window (a laycan). To hold a whole window, give its first day,
  and the day on which discharge would end if loading began on its last.
- Discharge ends on a later day than loading begins, with at least the sailing days between them.
- The table is CSV with the columns from, to and days. A row serves both ways unless the way back has
  its own. A route with no row can't be sailed, and isn't pieced together from others.
- A voyage has to fit with each upcoming promise and with where the ship is next free, and not just
  with its neighbors, since those may lapse or move.
- A past position that strands nothing is recorded with its own day. A refusal for an offer that's out
  of reach counts from the day that the ship can set out.
- An acceptance counts when its command has the locks, by this machine's clock. It can't be backdated,
  so one that waits for a lock until the deadline has come is late.
- An acceptance in time is never refused for the schedule. Sailing in time is the desk's job.
- The desk can't take a promise back. An offer ends only by an answer or its deadline. An agreed voyage
  is canceled or postponed on the trader's word that the customer has agreed.
- A voyage that was canceled or postponed can't be accepted again. Repeating a cancellation succeeds
  even once the cargo has been offered again, but repeating a postponement is refused.
- `postpone` refuses an offer that isn't a standing agreed voyage before it looks at the days, and
  reports a mistake in them before it refuses a voyage that has begun.
- A voyage can't be postponed past one of her later promises, even if there's room beyond it.
- Only a late ship's promises are marked, so only her postponements are refused for a mark.
- A substitution that would strand an offer on the first ship names that offer. Report her position,
  or move the offer first. An offer that was already out of reach doesn't hold it up.
- A ship that needs a position goes on needing it if the voyage she left for could be reached again,
  or another of hers begins or ends. Tables and moves off her are judged from where she was last free.
- A mistake in the command, or a promise stranded on the ship that a voyage leaves, is reported before
  the new ship's need of a position.
- The customer's consent to a substitution, and the new ship's size, are left to the trader.
- A voyage begins once its loading day has passed, unless a mark holds it back. Its ship is then next
  free where it ends. No later delay or table takes that back.
- A voyage that was held back begins once nothing holds it back. If its discharge day has passed too,
  it's over at once, so cancel it before the one that holds it back.
- Once a voyage that has begun is canceled, she's next free at her reported position, or where her
  voyage before it ended if that's later. She always needs a new position, even if one was reported
  since it began.
- Unless she's late, that cancellation is refused if from there she'd no longer reach one of her offers
  or agreed voyages, or couldn't wait for an answer.
- After its loading day a voyage can't be moved to another ship, even if it hasn't begun.
- A position is refused if it would strand a promise, or cut short a voyage that has begun. Staying where
  it ends, from its discharge day on, cuts nothing short. A row from a port to itself still counts from there
  to her next loading.
- `delay` also makes her late if she only couldn't wait for an answer, so there may be no mark. She
  stays late when her last mark goes. A `delay` that would be taken as a position ends it.
- A position counts an agreed voyage from the day that she's free, even if that's before its acceptance. So
  if she waited for the answer, report the day that she really leaves, or her marks go with her lateness.
- For a late ship, a new table still has to fit a voyage that's under way, but needn't get her from
  there to her upcoming promises, or let her wait for an answer.
- A voyage is under way from the day after loading through its discharge day. A new table counts for
  the whole of its passage, however much of that she has sailed.
- A deadline has to be in the future, and no later than the end of the loading day. At the deadline
  itself, the offer has expired.
- A deadline is judged only against the offer's own loading, even if waiting for it leaves a detour as
  her only way to a later agreed voyage.
- A deadline that's after she must leave is reported only if nothing else refuses the command, on any
  ship. The day given is the earliest over all the offers and ships that the command concerns.
- That refusal lists the offer and the promise that leaves her at the port, other than the one being
  traded. A voyage counts until its discharge day is over.
- An offer on file whose deadline is too late is judged in full when it's countered or moved itself.
- A counteroffer holds the ship, whichever side proposed it. It replaces the open offer with a new
  firm one, and if it doesn't fit, the old one stands. If a customer counters and the desk won't hold
  the ship on those terms, record the offer as declined.
- A counteroffer gets the next number, and keeps the ship, the customer and any terms that it doesn't
  give. A substitution keeps the number, so an acceptance that races with it still counts.
- Repeating an acceptance or a substitution succeeds and changes nothing.
- `expire` lists only the offers that it ends itself, and stops at the first damaged file.
- Names ignore case and extra spaces, and are shown in lower case. As they name files, they have at
  most 200 bytes, with no slash, control character or leading dot. A cargo can't be offered, or a
  ship added, under a name with an invisible character, such as a zero-width space or joiner.
- A new offer's customer, and a rate that's given in an offer or a counteroffer, can't be empty, or only
  spaces and invisible characters (exit 2). An offer that's already on file with such a customer or rate
  can be answered, countered and moved.
- A cargo's file that's lost or damaged stops trading in that cargo, and on a ship that lists it, until
  it's restored. That includes moving an agreed voyage off her. A damaged one also stops a ship that it
  names, as a promise that her file lacks would. It stops no other ship.
- A voyage that her file lacks, and that's over, counts when she's given a voyage, but not for her schedule
  or her position. Whether it was held back, and so isn't over, goes by whether that file has her late.
- An old copy's position is believed like any other, except against a voyage that's under way.
- An offer that her file lacks stops none of her own commands once its deadline has come. They end it.
- A ship's file that's damaged stops all new cargoes, since it may list one whose file is lost.
- A ship's file that's lost is rebuilt by `add-ship`, and a lost table by `init`. Both check the
  promises that stand, as for any position or table. Until she's added again, a cargo that was last
  offered on her can't be traded or looked up.
- `sailing-days` and the whole fleet's `schedule` stop at any damaged file, and at a promise that its
  ship's file doesn't list. If her file is missing, an offer that's still on file as open stops them
  through its discharge day. A postponed voyage counts only by the one in its place.
- A late ship's schedule needs the table. If that's lost or damaged, the next one decides which of her
  voyages have begun since her last delay or table.
- `init` can't check a ship whose file is lost too. If `add-ship` then finds the table too slow for
  her, remove the table and give `init` another.
