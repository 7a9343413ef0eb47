import ./model

fn deal_tag(seed: u64) -> Text { "[Deal \"{model.shuffled_deal(seed).written()}\"]" }

test "the usual tags are skipped, as far as the next deal" {
  usual = "[Date \"2026.01.05\"]\n[Dealer \"N\"]\n[Declarer \"\"]\n[Vulnerable \"None\"]\n"
  expect other_lines("\n{usual}{deal_tag(1)}") == (usual.size, 4)
}
