const whole: Holding = 0x155_5555
const ace: Holding = 1 << 24

// North has the spades, East the hearts, South the diamonds and West the clubs.
const a_suit_each: Hands = [[whole, 0, 0, 0], [0, whole, 0, 0], [0, 0, whole, 0], [0, 0, 0, whole]]

fn with_spades(spades: [Holding; 4]) -> Hands {
  var hands = a_suit_each
  hands[0] = spades
  hands
}

test "each card's owner takes two bits" {
  expect Deal.of(a_suit_each).layout.suits == [0, 0x155_5555, 0x2aa_aaaa, 0x3ff_ffff]
}

test "a misdeal says what's wrong" {
  ace_of_spades = Card { suit: :spades, rank: 12 }
  expect Deal.of(with_spades([whole, 0, ace, 0])) fails :dealt_twice(ace_of_spades)
  expect Deal.of(with_spades([whole ^ ace, 0, 0, 0])) fails :missing(ace_of_spades)
  expect Deal.of(with_spades([whole ^ ace, ace, 0, 0])) fails :wrong_size(:north, 12)
}
