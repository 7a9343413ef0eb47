test "a range is two whole numbers in order, or just one" (from: u32, to: u32) {
  zeros = each("", "000")
  expect BoardRange.read("{zeros}{from}") == BoardRange { from, to: from }
  expect BoardRange.read(each("{zeros}{from}-{to}", "{from}-{zeros}{to}"))
    == if from <= to { some(BoardRange { from, to }) } else { none }
}

test "anything else is refused" {
  text =
    each("", "-", "3-", "-3", "1--3", "1-2-3", "+3", "1-+3", " 3", "1 - 3", "1,3", "1.0", "x", "٣")
  expect BoardRange.read(text) is none
}

test "an end may be larger than any board's number, and the order still counts" {
  (large, larger) = ("9".repeat(30), "1" + "0".repeat(30))
  expect BoardRange.read("25-{large}") == BoardRange { from: 25, to: Size.largest() }
  expect BoardRange.read("{large}-{larger}") is not none
  expect BoardRange.read(each("{larger}-{large}", "{large}9-{large}8", "{large}-25")) is none
}
