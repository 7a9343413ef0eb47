import random
import ./cards { Turns }
import ./deal { Deal }
import ./model

const sample: Str = "N:AKQ.JT9.876.5432 JT9.876.5432.AKQ 876.5432.AKQ.JT9 5432.AKQ.JT9.876"

fn tidy_deal(text: [u8]) -> Deal? { parse_eight([text]).get(0) }

// The fast version has to agree with the plain one, except that it leaves odd spacing alone.
fn expected_deal(text: [u8]) -> Deal? {
  if text.any(byte => byte.is_space() and byte != ' ') { none } else { notation.legal_deal(text) }
}

test "the fast version reads a tidy deal by itself" (seed: u64, first: Turns) {
  text = model.shuffled_deal(seed).written(first)
  expect tidy_deal(text) == notation.parse_deal(text)
  expect tidy_deal(text.lower_ascii()) == notation.parse_deal(text)
}

test "the fast version accepts no more than the plain one" (
  seed: u64,
  swaps: List<(u8, u8)>,
  overwrite: (u8, u8)?,
) {
  var text = model.shuffled_deal(seed).written().into_bytes()
  for (from, to) in swaps.first_items(2) { text.swap(from % 69, to % 69) }
  if overwrite is some((at, byte)) { text[at % 69] = byte }
  expect tidy_deal(text) == expected_deal(text)
}

test "no byte can stand in for another" {
  for at in [0, 1, 2, 3, 4, 5, 6, 7, 8, 10, 11, 12, 14, 15, 16, 17, 18, 35, 52, 68] {
    var text = copy sample.bytes
    for byte in 0..256 {
      text[at] = u8(byte)
      expect tidy_deal(text) == expected_deal(text)
    }
  }
}

test "each of eight deals is judged by itself" (seed: u64) {
  var rng = random.new(seed)
  texts = List.filled_by(rng.below(9), k => {
    var text = model.shuffled_deal(seed +% u64(k)).written(rng.below(4)).into_bytes()
    if rng.below(2) == 0 { text.swap(rng.below(69), rng.below(69)) }
    if rng.below(8) == 0 { text.pop() }
    text
  })

  deals = parse_eight(texts.map(text => text[..]))
  for k in 0..8 {
    expect deals.get(k) == if k < texts.size { notation.legal_deal(texts[k]) } else { none }
  }
}

test "what isn't tidy is left to the plain version" {
  expect tidy_deal(
    each(
      sample.replace_first(" ", "\u{c}"),
      sample.replace("876.5432 JT9", "876 5432.JT9"),
      "N:AKQJT98762222... .AKQJT98765432.. ..AKQJT98765432. ...AKQJT98765432",
      "N:AKQJT98765432xxx .AKQJT98765432.. ..AKQJT98765432. ...AKQJT98765432",
      "N:AKQJT98765432A.. .AKQJT98765432.. ..AKQJT98765432. ...AKQJT98765432",
      "N:....AKQJT9876543 .AKQJT98765432.. ..AKQJT98765432. 2...AKQJT9876543",
    )
  ) is none
}
