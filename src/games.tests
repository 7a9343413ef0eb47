import ./model
import ./samples { deal_tag }

test "the usual tags are skipped, as far as the next deal" {
  usual = "[Date \"2026.01.05\"]\n[Dealer \"N\"]\n[Declarer \"\"]\n[Vulnerable \"None\"]\n"
  expect other_lines("\n{usual}{deal_tag(1)}") == (usual.size, 4)
}

test "the fast path takes every game of a usual export" {
  export =
    [1, 2, 30].map(number => samples.exported_game(number, model.shuffled_deal(1), number == 2))
  text = export.join("").replace("\n", each("\n", "\r\n"))
  var games = Games { end: Gap { at: text.find_bytes("[Board") else 0, line: 3 } }
  expect games.add_usual(text, text.size)
  expect games.list.map(game => (game.numbering, game.line))
    == [(:given(1), 8), (:given(2), 18), (:given(30), 49)]
  expect not text[games.end.at..].contains("[Deal ")
  expect games.end.line == 1 + text[..games.end.at].count("\n")
}
