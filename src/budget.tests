type Small = Int where 1 <= it <= 40

test "spending on several steps at once stops where a loop would" (
  limit: Small,
  already: Small,
  steps: u8,
  overlays: Small,
) {
  var at_once = Budget.new(limit)
  at_once.spend(already - 1)
  var in_turn = copy at_once
  at_once.spend_each(steps % 8, overlays)
  for _ in 0..steps % 8 {
    if not in_turn.is_spent() { in_turn.spend(overlays) }
  }

  expect at_once == in_turn
}
