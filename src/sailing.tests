import ./samples { call, name }

test "a ship may arrive on the very day, but not after it" {
  sailing = Table.parse("from,to,days\nHouston, Rotterdam, 15\n")
  expect sailing.allows(call("houston", 1), call("rotterdam", 16))
  expect not sailing.allows(call("houston", 2), call("rotterdam", 16))
  expect sailing.allows(call("houston", 1), call("houston", 1))
  expect not sailing.allows(call("houston", 2), call("houston", 1))
}

test "a row serves both ways, unless the way back has its own" {
  sailing = Table.parse("from,to,days\na,b,3\nb,a,4\nb,c,5\n")
  expect sailing.days(name("a"), name("b")) == 3
  expect sailing.days(name("b"), name("a")) == 4
  expect sailing.days(name("c"), name("b")) == 5
}

test "a missing route or port is never guessed at" {
  sailing = Table.parse("from,to,days\na,b,3\nb,c,5\n")
  expect not sailing.allows(call("a", 1), call("c", 999))
  expect not sailing.allows(call("x", 1), call("x", 999))
  expect sailing.has_port(name("c")) and not sailing.has_port(name("x"))
}

test "a doubtful table is refused" {
  rows = each("a,b,-1", "a,b,2.5", "a,b,", ",b,1", "a,b", "a,b,1\nA,B,2")
  expect Table.parse("from,to,days\n{rows}\n") fails BadTable { .. }
  expect Table.parse("a,b,1\n") fails BadTable { .. }
}
