test "case and spacing don't make another name" {
  expect Name.read(each("Nord Star", " NORD   STAR ", "nord\u{a0}star")) is some(name)
    and "{name}" == "nord star"
  expect Name.read("SÃO SEBASTIÃO") is some(port) and "{port}" == "são sebastião"
}

test "a name can't leave its folder or upset a terminal" {
  expect Name.read(each("", "  ", "..", ".hidden", "a/b", "a\u{1b}[2J", "a\u{0}")) is none
  expect Name.read("a".repeat(200)) is not none
  expect Name.read("a".repeat(201)) is none
}

test "a saved name reads back the same" (typed: Text) {
  if Name.read(typed) is some(name) { expect Name.read("{name}") == name }
}
