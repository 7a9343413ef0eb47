import random

const whole: Holding = 0x155_5555
const ace: Holding = 1 << 24

// North has the spades, East the hearts, South the diamonds and West the clubs.
const a_suit_each: Hands = [[whole, 0, 0, 0], [0, whole, 0, 0], [0, 0, whole, 0], [0, 0, 0, whole]]

fn with_spades(spades: [Holding; 4]) -> Hands {
  var hands = a_suit_each
  hands[0] = spades
  hands
}

test "each card's owner takes two bits" {
  expect Deal.of(a_suit_each).layout.suits == [0, 0x155_5555, 0x2aa_aaaa, 0x3ff_ffff]
}

test "a misdeal says what's wrong" {
  ace_of_spades = Card { suit: :spades, rank: 12 }
  expect Deal.of(with_spades([whole, 0, ace, 0])) fails :dealt_twice(ace_of_spades)
  expect Deal.of(with_spades([whole ^ ace, 0, 0, 0])) fails :missing(ace_of_spades)
  expect Deal.of(with_spades([whole ^ ace, ace, 0, 0])) fails :wrong_size(:north, 12)
}

test "eight deals at once are judged and packed as each is alone" (seed: u64) {
  var rng = random.new(seed), eight: EightHands = [[0; 8]; 4], expected = List<Deal?>()
  for k in 0..8 {
    var hands: Hands = [[0; 4]; 4], owners = List.filled_by(52, card => card % 4)
    rng.shuffle(edit owners)

    // A card or two may then be given to a hand, or taken from it.
    var moves = List.filled_by(52, card => (card, owners[card]))
    card = rng.below(52)
    for _ in 0..rng.below(3) { moves.push((card, rng.below(4))) }
    for (moved, seat) in moves {
      hands[moved / 13][seat] ^= u32(1) << (2 * (moved % 13))
      eight[seat][k] ^= u64(1) << (16 * (moved / 13) + moved % 13)
    }

    expected.push(some(Deal.of(hands)) catch _ { none })
  }

  deals = EightDeals.of(eight)
  expect List.filled_by(8, k => deals.get(k)) == expected
}
