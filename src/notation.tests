import ./cards { Turns }
import ./model

const sample: Str = "N:AKQ.JT9.876.5432 JT9.876.5432.AKQ 876.5432.AKQ.JT9 5432.AKQ.JT9.876"

fn complaint(text: Str) -> Text {
  _ = parse_deal(text) catch e { return "{e}" }
  "accepted"
}

test "every card reaches its owner, whichever seat is written first" (seed: u64, first: Turns) {
  plain = model.shuffled_deal(seed)
  layout = parse_deal(plain.written(first)).layout
  for card, seat in plain.owners {
    expect Int(layout.owner(Card { suit: Suit.all[card / 13], rank: card % 13 })) == seat
  }
}

test "case, spacing and the order of ranks don't matter" {
  expect parse_deal(" n: qka.9tj.876.5432  JT9.876.5432.AKQ\t876.5432.AKQ.JT9 5432.AKQ.JT9.876 ")
    == parse_deal(sample)
}

test "a hand can be void in three suits" {
  expect complaint("W:AKQJT98765432... .AKQJT98765432.. ..AKQJT98765432. ...AKQJT98765432")
    == "accepted"
}

test "a refusal says what's wrong" {
  expect complaint("") == "the deal doesn't begin with N:, E:, S: or W:"
  expect complaint(sample.replace("N:", "X:")) == "the deal doesn't begin with N:, E:, S: or W:"
  expect complaint("N:AKQ.JT9.876.5432") == "the deal has 1 hand, not 4"
  expect complaint("{sample} ...") == "the deal has 5 hands, not 4"
  expect complaint("E:- - - -") == "East's hand isn't four suits with dots between them"
  expect complaint(sample.replace(":AKQ", ":AKx")) == "North's hand has 'x', which isn't a rank"
  expect complaint(sample.replace(":AKQ", ":AK♠"))
    == "North's hand has the byte 226, which isn't a rank"
  expect complaint(sample.replace(":AKQ", ":AAKQ")) == "SA is dealt twice"
  expect complaint(sample.replace(":AKQ", ":AK2")) == "S2 is dealt twice"
  expect complaint(sample.replace(":AKQ", ":AK")) == "SQ is missing"
  expect complaint(sample.replace("5432 JT9.876.5432.AKQ", "543 JT9.876.5432.AKQ2"))
    == "North has 12 cards, not 13"
}

test "no card can be changed, dropped or added unnoticed" (
  seed: u64,
  position: u8,
  edit_kind: Turns,
  rank: cards.Rank,
) {
  var text = model.shuffled_deal(seed).written().into_bytes()
  at = 2 + position % 67
  letter = rank_letters[rank]
  match edit_kind {
    0 => text.insert(at, letter)
    1 => _ = text.remove(at)
    else => text[at] = if text[at] == letter { '.' } else { letter }
  }

  expect complaint(text.utf8_lossy()) != "accepted"
}

test "a form feed can come between hands" {
  expect parse_deal(sample.replace_first(" ", "\u{c}")) == parse_deal(sample)
}

test "four copies of a card don't add up to the next rank" {
  expect complaint("N:AKQJT98762222... .AKQJT98765432.. ..AKQJT98765432. ...AKQJT98765432")
    == "S2 is dealt twice"
}

test "a space can't stand in for a dot" {
  expect complaint(sample.replace("876.5432 JT9", "876 5432.JT9"))
    == "North's hand isn't four suits with dots between them"
}
