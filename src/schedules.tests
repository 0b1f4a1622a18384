import ./offers { OfferId, Status }
import ./samples { call, day, name, noon, sailing_table, terms, voyage }

fn promise(of: Voyage, status: Status = :open) -> Offer {
  Offer {
    id: OfferId { cargo: name("{of.load}"), number: 1 },
    ship: name("aurora"),
    terms: terms(of),
    status,
  }
}

// The ship was reported at port a on day 1.
fn obstacle_to(proposed: Voyage, promises: [Offer], today: Int = 1) -> Obstacle? {
  Schedule(name("aurora"), call("a", 1), promises, day(today))
    .obstacle_to_new_voyage(sailing_table(), proposed)
}

test "a voyage needs time to reach its cargo, and to carry it" {
  expect obstacle_to(voyage("b", 3, "c", 6), []) is none
  expect obstacle_to(voyage("b", 2, "c", 6), [])?.cause == :position
  expect obstacle_to(voyage("b", 3, "c", 5), [])?.cause == :own_dates
}

test "a promise needs sailing time on both sides" {
  held = promise(voyage("b", 10, "c", 13))
  expect obstacle_to(voyage("b", 16, "a", 18), [held]) is none
  expect obstacle_to(voyage("b", 15, "a", 18), [held])
    == Obstacle { cause: :promise(held), from: call("c", 13), to: call("b", 15) }
  expect obstacle_to(voyage("d", 5, "a", 8), [held]) is none
  expect obstacle_to(voyage("d", 5, "a", 9), [held])
    == Obstacle { cause: :promise(held), from: call("a", 9), to: call("b", 10) }
  expect obstacle_to(held.terms.voyage, [held])?.cause == :promise(held)
}

test "a voyage can't depend on an offer that may lapse" {
  first = promise(voyage("d", 5, "a", 6))
  bridge = promise(voyage("a", 6, "b", 8))
  expect obstacle_to(voyage("c", 11, "b", 14), [bridge, first])?.cause == :promise(first)
}

test "an idle ship can't sail in the past, but one with an agreed voyage is on her way" {
  expect obstacle_to(voyage("c", 10, "b", 13), [], today: 8)
    == Obstacle { cause: :position, from: call("a", 8), to: call("c", 10) }

  agreed = promise(voyage("c", 10, "c", 11), :agreed(noon(0)))
  expect obstacle_to(voyage("c", 11, "b", 14), [agreed], today: 8) is none
}

test "a voyage that has begun holds the ship, and leaves her where it ends" {
  older = promise(voyage("a", 2, "d", 3), :agreed(noon(0)))
  begun = promise(voyage("a", 10, "c", 19), :agreed(noon(0)))
  expect obstacle_to(voyage("a", 12, "b", 14), [begun, older], today: 11)?.cause == :promise(begun)
  expect obstacle_to(voyage("c", 30, "b", 33), [begun, older], today: 30) is none
  expect obstacle_to(voyage("a", 30, "b", 33), [begun, older], today: 30)?.from == call("c", 30)
}
