#!/bin/sh
# Races real processes of the built program, $PROGRAM, with the kernel's locks and the real clock.
set -e

fail() { echo "$*"; exit 1; }
day() { date -u -d "+$1 days" +%F; }
moment() { date -u -d "+$1" +%FT%T.%NZ; }

# offer CARGO SHIP DEADLINE. All of these voyages are on the same days.
offer() {
  "$PROGRAM" offer "$1" "$2" --to Acme --load a "$(day 10)" --discharge b "$(day 13)" --reply-by "$3"
}

printf 'from,to,days\na,b,2\n' > days.csv
"$PROGRAM" init days.csv
for ship in aurora borea ceres; do "$PROGRAM" add-ship $ship a "$(day 0)"; done

# Of twenty traders who offer one ship at once, one wins, and the others are told who.
for n in $(seq 20); do offer "cargo$n" aurora "$(moment '1 hour')" > "out.$n" 2> "err.$n" & done
wait
test "$(cat out.* | wc -l)" = 1 || fail "expected one winner: $(cat out.*)"
winner=$(cat out.* | cut -d: -f1)
test "$(cat err.* | grep -c "$winner stands in the way")" = 19 || fail "$(cat err.*)"

# Another program's flock keeps a command from that ship, and from no other.
code=0
flock desk/locks/ships/aurora "$PROGRAM" --wait 50ms accept "$winner" || code=$?
test $code = 3 || fail "expected a busy ship, but got exit code $code"
flock desk/locks/ships/aurora "$PROGRAM" --wait 50ms schedule borea
flock -s desk flock desk/locks/ships/aurora flock "desk/locks/cargoes/${winner%/*}" \
  "$PROGRAM" --wait 50ms offer beside borea --to Acme \
  --load b "$(day 20)" --discharge a "$(day 23)" --reply-by "$(moment '1 hour')"

# A backup that's unpacked over the desk doesn't free a ship, and README.md's way restores it.
flock desk tar cf desk.tar desk
offer since ceres "$(moment '1 hour')"
tar xf desk.tar
code=0
offer clash ceres "$(moment '1 hour')" || code=$?
test $code = 4 || fail "expected an outdated ship, but got exit code $code"
mv desk desk.old && tar xf desk.tar && "$PROGRAM" schedule

# A substitution that's killed leaves the promise on one ship, and no lock behind.
for n in $(seq 20); do
  for ship in borea aurora; do
    timeout -s KILL "$(printf '0.%04d' $((n * 5)))" "$PROGRAM" substitute "$winner" $ship || true
    test "$("$PROGRAM" schedule | grep -c " $winner:")" = 1 || fail "$("$PROGRAM" schedule)"
  done
done

# An acceptance that has to wait for its ship until the deadline has passed is late.
offer late ceres "$(moment '1 hour')"
"$PROGRAM" counter late/1 --reply-by "$(moment '5 seconds')"
exec 9< desk/locks/ships/ceres
flock 9
"$PROGRAM" accept late/2 2> late.err 9<&- &
sleep 5
exec 9<&-
wait
grep -q 'expired at' late.err || fail "expected an expiry: $(cat late.err)"
