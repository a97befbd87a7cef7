import random
import ../assign as plain_assign
import ../bitboard { Bitboard }
import ../helpers { dense_puzzle }
import ../plan as plain_plan
import ./setup { fast_number, fast_tables, plain_overlays }

// Adds the same patches to both kinds of plan, and compares them after each. Each patch is the best
// of a few at filling gaps, so that many plans get as far as matching. Returns how many found a
// cut.
fn check_against_plain<n>(seed: Int) -> Int {
  puzzle = dense_puzzle(seed, 12 + seed % 3, 1, false)
  (grid, patches) = fast_tables<n>(puzzle)
  overlays = plain_overlays(puzzle)
  var rng = random.new(seed), cuts_found = 0
  for round in 0..60 {
    min_size = 1 + round % 2
    var fast = Plan.new<n>(5, min_size), plain = plain_plan.empty_plan(overlays, 5, min_size)
    var spent = Budget.new(1 << 40), expected = Budget.new(1 << 40), is_open = true
    while is_open and plain.spare > 0 {
      gaps = overlays.all.without(plain.cover(overlays).once)
      id = List
          .filled_by(40, _ => rng.below(patches.count / 4))
          .max_by(at => overlays.patches[at].squares.count_within(gaps))
        else panic("there are tries")
      squares = overlays.patches[id].squares
      square = rng.choice((if squares.meets(gaps) { squares.within(gaps) } else { squares }).list())
        else panic("a patch has squares")
      number = fast_number(grid, square)
      parent = copy fast
      is_open =
        fast.follow(grid, patches, parent, id, number) and fast.settle(grid, patches, edit spent)
      expect is_open == (plain.add(overlays, id, square) and plain.settle(overlays, edit expected))
      expect spent == expected
      if not is_open { break }
      expect fast.slots().map(slot => (grid.plain(slot.own), grid.plain(slot.reach)))
        == plain.slots.map(slot => (slot.own, slot.reach))
    }

    if not is_open { continue }
    var found = podium.empty_podium<PlainBoard>(9), wanted = podium.empty_podium<PlainBoard>(9)
    offer_best(grid, patches, fast, edit found, edit spent)
    plain_assign.offer_best(overlays, plain, edit wanted, edit expected)
    expect found == wanted and spent == expected
    cuts_found += Int(found.piece_count() is not none)
  }

  cuts_found
}

test "plans narrow down and are assigned just as plain ones are, for the same budget" {
  var cuts_found = 0
  for seed in 0..30 {
    cuts_found += check_against_plain<1>(seed) + check_against_plain<2>(30 + seed)
  }

  expect cuts_found >= 20
}
