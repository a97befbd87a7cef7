fn board_of<B: Bitboard>(squares: [u8]) -> B {
  var board = B.with_room(256)
  for square in squares { board.add(square) }
  board
}

fn listed(squares: Set<u8>) -> List<Int> { squares.keys().sorted().map(square => Int(square)) }

fn check_against_sets<B: Bitboard>(these: [u8], those: [u8]) {
  (a, b) = (board_of<B>(these), board_of<B>(those))
  (set_a, set_b) = (Set.of(these), Set.of(those))
  expect a.list() == listed(set_a)
  expect List.filled_by(set_a.size, n => a.nth(n)) == listed(set_a)
  expect (a.lowest(), a.highest()) == (listed(set_a).first(), listed(set_a).last())
  expect (a.count(), a.is_empty()) == (set_a.size, set_a.is_empty())
  expect those.all(square => a.has(square) == set_a.has(square))
  expect a.within(b).list() == listed(set_a.intersection(set_b))
  expect a.without(b).list() == listed(set_a.difference(set_b))
  expect a.count_within(b) == set_a.intersection(set_b).size
  expect (a.meets(b), a.has_all(b)) == (set_a.has_any(set_b), set_a.has_all(set_b))

  var changed = copy a
  changed.add_all(b)
  expect changed.list() == listed(set_a.union(set_b))
  for square in these { changed.remove(square) }
  expect changed == b.without(a)
}

test "both kinds of board agree with the built-in Set" (these: List<u8>, those: List<u8>) {
  check_against_sets<Fixed<4>>(these, those)
  check_against_sets<Long>(these, those)
}

test "squares at the ends of words are kept apart" {
  check_against_sets<Fixed<4>>([0, 63, 64, 255], [63, 127, 128])
  check_against_sets<Long>([0, 63, 64, 255], [63, 127, 128])
}
