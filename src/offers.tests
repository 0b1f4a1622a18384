import ./samples { name, noon, terms, voyage }

fn offered() -> Cargo {
  var cargo = Cargo(name("crude"))
  cargo.offer(name("aurora"), terms(voyage("a", 10, "b", 20)))
  cargo
}

test "an acceptance just in time beats the expiry" {
  var cargo = offered()
  expect not cargo.expire(noon(1) - 1us)
  cargo.accept(1, noon(1) - 1us)
  expect not cargo.expire(noon(2))

  cargo.accept(1, noon(2))
  expect cargo.offers[0].status == :agreed(noon(1) - 1us)
  expect cargo.decline(1) fails :has_ended(_)
}

test "at the deadline itself the expiry wins, even if the clock then goes back" {
  var cargo = offered()
  expect cargo.accept(1, noon(1)) fails :has_ended(_)
  expect cargo.expire(noon(1))
  expect cargo.accept(1, noon(1) - 1h) fails :has_ended(_)
}

test "a cargo is offered again only when its last offer has ended" {
  var cargo = offered()
  again = terms(voyage("a", 11, "b", 21))
  expect cargo.offer(name("borea"), again) fails :cargo_is_promised(_)

  cargo.decline(1)
  cargo.offer(name("borea"), again)
  expect cargo.accept(1, noon(0)) fails :has_ended(_)
  expect cargo.accept(each(Int.min_value(), 0, 3), noon(0)) fails :no_such_offer(_)
  expect cargo.promise()?.id == OfferId.read("Crude/2")
}
