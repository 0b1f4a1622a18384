import ./offers { OfferId, Terms, Voyage }
import ./samples { call, day, name, noon, sailing_table, terms, voyage }

fn agreed(of: Voyage) -> Offer {
  id = OfferId { cargo: name("{of.load}"), number: 1 }
  Offer { id, ship: name("aurora"), terms: terms(of), status: :agreed(noon(0)) }
}

fn open_until(deadline: Moment, of: Voyage) -> Offer {
  Offer { ..agreed(of), terms: Terms { ..terms(of), deadline }, status: :open }
}

fn late(promise: Offer, days: Int) -> Miss { Miss { promise, mark: :days_late(days) } }

test "a voyage that loads late ends as late, and only the days between voyages make that up" {
  first = agreed(voyage("b", 10, "c", 20))
  second = agreed(voyage("b", 25, "a", 27))
  third = agreed(voyage("a", 28, "b", 30))
  promises = [third, first, second]
  expect misses(sailing_table(), call("a", 11), promises) == [late(first, 3), late(second, 1)]
  expect misses(sailing_table(), call("a", 8), promises).is_empty()
  expect misses(sailing_table(), call("a", 11), []).is_empty()
}

test "she sets out for an open offer on its last day, or once she's free" {
  offer = open_until(day(10).start_of_day(), voyage("b", 10, "c", 13))
  next = agreed(voyage("c", 13, "b", 16))
  (free, days) = each((1, 1), (9, 1), (10, 2))
  expect misses(sailing_table(), call("a", free), [offer, next])
    == [late(offer, days), late(next, days)]
}

test "she sets out for an agreed voyage on the day in UTC of its acceptance, or once she's free" {
  midnight = day(10).start_of_day()
  (accepted, free, days) = each((midnight - 1us, 1, 1), (midnight, 1, 2), (midnight, 11, 3))
  promise = Offer { ..agreed(voyage("b", 10, "c", 13)), status: :agreed(accepted) }
  expect misses(sailing_table(), call("a", free), [promise]) == [late(promise, days)]
}

test "from a missing route on, every promise is out of reach" {
  promises = [agreed(voyage("b", 10, "a", 12)), agreed(voyage("a", 100, "d", 101))]
  expect misses(sailing_table(), call("d", 1), promises)
    == promises.map(promise => Miss { promise, mark: :out_of_reach })
}

test "a passage that outlasts the calendar is still counted" {
  promise = agreed(voyage("b", 1, "b", 2))
  expect misses(Table.parse("from,to,days\na,b,9000000000"), call("a", 1), [promise])
    == [late(promise, 9_000_000_000)]
}
