import random
import ./model
import ./samples

const sample: Str = "3SAKQHJT9D876C5432,SJT9H876D5432CAKQ,S876H5432DAKQCJT9"
const east: Str = "S5432HAKQDJT9C876"

fn complaint(text: Str) -> Text {
  _ = parse_deal(text) catch e { return "{e}" }
  "accepted"
}

test "the hands go clockwise from South, and East's may be left out" {
  expect parse_deal(sample + each("", ",", ",SHDC", ",{east}"))
    == notation.parse_deal("S:AKQ.JT9.876.5432 JT9.876.5432.AKQ 876.5432.AKQ.JT9 5432.AKQ.JT9.876")
}

test "every card reaches its owner, however the deal is written" (seed: u64) {
  var rng = random.new(seed)
  plain = samples.base_deal(seed)
  expect parse_deal(samples.lin_deal(plain, edit rng)).layout == samples.packed(plain)
}

test "a void needs no letter, and a suit may come twice" {
  expect parse_deal("1SAKQJT98765432,HAKQJT98H765432,SHCDAKQJT98765432")
    == notation.parse_deal("S:AKQJT98765432... .AKQJT98765432.. ..AKQJT98765432. ...AKQJT98765432")
}

test "a refusal says what's wrong" {
  expect complaint("") == "the deal doesn't begin with the dealer's digit"
  expect complaint(sample[1..]) == "the deal doesn't begin with the dealer's digit"
  expect complaint(sample.cut_last(',').0) == "the deal has 2 hands, not 4"
  expect complaint("{sample},{east},") == "the deal has 5 hands, not 4"
  expect complaint(sample.replace(",SJ", ",J")) == "West's hand doesn't begin with S, H, D or C"
  expect complaint(sample.replace("HJT", "HJ10")) == "South's hand has '1', which isn't a rank"
  expect complaint(sample + " ") == "North's hand has the byte 32, which isn't a rank"
  expect complaint(sample.replace("SAKQ", "SAAKQ")) == "SA is dealt twice"
  expect complaint(sample.replace("SJT9", "SAT9")) == "SA is dealt twice"
  expect complaint(sample.replace("SAKQ", "SAK")) == "South has 12 cards, not 13"
  expect complaint("3,,,") == "North has 0 cards, not 13"
}

test "only a whole hand is filled in, and only East's" {
  expect complaint("{sample},{east.replace("C876", "C87")}") == "C6 is missing"
  expect complaint("{sample.cut_last(',').0},,{east}") == "S6 is missing"
}

test "a deal with a card more or less is refused" (seed: u64) {
  var rng = random.new(seed)
  var text = samples.lin_deal(model.shuffled_deal(seed), edit rng).into_bytes()
  ranks = List.filled_by(text.size, at => at).filter(at => at > 0 and not "SHDCshdc,".has(text[at]))
  at = ranks[rng.below(ranks.size)]
  if rng.below(2) == 0 {
    _ = text.remove(at)
  } else {
    text.insert(at, "23456789TJQKA"[rng.below(13)])
  }

  expect complaint(text.utf8_lossy()) != "accepted"
}
