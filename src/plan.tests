import ./bitboard { Fixed }
import ./helpers { patch_joining, puzzle_of }

// In each bar, the squares are numbered 0 to 4 and 5 to 9.
fn two_bars() -> Overlays<Fixed<1>> { overlays.overlays_of<Fixed<1>>(puzzle_of("#####", "#####")) }

// Adds a slot for each pair of squares, which it owns, and settles the plan.
fn settled(pairs: [(Int, Int)], piece_count: Int, min_size: Int = 1) -> Plan<Fixed<1>>? {
  bars = two_bars()
  var plan = empty_plan(bars, piece_count, min_size), budget = Budget.new(1000)
  for (a, b) in pairs {
    if not plan.add(bars, patch_joining(bars, a, b), a) { return none }
  }

  if plan.settle(bars, edit budget) { plan } else { none }
}

test "a square that only one piece can reach is given to it, unless a piece is spare" {
  expect settled([(0, 7), (3, 5)], 2).map(plan => plan.slots.map(slot => slot.own.list()))
    == [[0, 1, 2, 7, 8, 9].list(), [3, 4, 5, 6].list()].list()
  expect settled([(0, 7), (3, 5)], 3).map(plan => plan.taken.list()) == [0, 3, 5, 7].list()
}

test "a piece loses the squares that another cuts it off from" {
  // The second piece takes square 6, and so square 1, which is the first one's way to the rest.
  expect settled([(0, 5), (3, 6)], 3).map(plan => plan.slots[0].reach.list()) == [0, 5].list()
}

test "a plan is discarded for a gap, a shared square or a piece that's too small" {
  expect settled([(0, 6)], 1) is none
  expect settled([(0, 7), (1, 7)], 3) is none
  expect settled([(0, 7), (3, 5)], 2, 2) is not none
  expect settled([(0, 7), (3, 5)], 2, 3) is none
  expect settled([(0, 5)], 3, 2) is none
}
