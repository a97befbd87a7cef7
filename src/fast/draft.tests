import ../bitboard { Bitboard }
import ../cut { Puzzle }
import ../draft as plain_draft
import ../helpers { dense_puzzle, random_puzzle }
import ./setup { fast_number, fast_tables, plain_overlays }

type Square = Int where 0 <= it < 40
type SmallSize = Int where 1 <= it <= 4
type Edit = fill(Square) | wedge(Square) | annex(Square) | carve(Square) | spread | drop | shuffle

fn check_against_plain<n>(puzzle: Puzzle, seed: Int, edits: [Edit]) {
  (grid, patches) = fast_tables<n>(puzzle)
  overlays = plain_overlays(puzzle)
  (fits, size) = (Fitter.new(grid, patches), puzzle.min_size)
  var fast = Draft.new(grid), rng = random.new(seed), spent = Budget.new(0)
  var plain = plain_draft.empty_draft(overlays)
  var plain_rng = random.new(seed)
  var expected = Budget.new(0)
  var lanes = Candidates.new<n>(), order = [u8(0); 20]
  for change in [Edit.fill(0), :fill(39), :fill(10)].list() + edits {
    at = match change {
      :fill(square) | :wedge(square) | :annex(square) | :carve(square) => square
      else => 0
    }

    square = fast_number(grid, at)
    match change {
      :fill(_) => if plain.bare.has(at) {
        expect fast.fill(grid, patches, fits, square, size, edit lanes, edit rng, edit spent)
          == plain.fill(overlays, at, size, edit plain_rng, edit expected)
      }
      :wedge(_) => if plain.bare.has(at) {
        expect fast.wedge(grid, patches, square, size, edit rng, edit spent)
          == plain.wedge(overlays, at, size, edit plain_rng, edit expected)
      }
      :annex(_) => if plain.bare.has(at) {
        expect fast.annex(grid, patches, square, size, edit spent)
          == plain.annex(overlays, at, size, edit expected)
      }
      :carve(_) => {
        fast.carve(grid, patches, blob(grid, square, grid.all, 4, edit rng), size, edit spent)
        plain.carve(
          overlays,
          plain_draft.blob(overlays, at, overlays.all, 4, edit plain_rng),
          size,
          edit expected,
        )
      }
      :spread => {
        fast.spread(grid, patches, edit spent)
        fast.charge_for_spread(patches, edit spent)
        for _ in 0..2 { plain.spread(overlays, edit expected) }
      }
      :drop => if fast.size > 0 {
        fast.drop(0)
        plain.drop(0)
      }
      :shuffle => {
        before = copy fast
        fast.shuffle_from(before, edit order, edit rng)
        plain.shuffle(edit plain_rng)
      }
    }

    expect fast.parts().map(part => (Int(part.patch), grid.plain(part.squares)))
      == plain.parts.map(part => (part.patch, part.squares))
    expect grid.plain(fast.bare) == plain.bare and spent == expected
    expect rng.next() == plain_rng.next()
  }
}

test "each edit does what it does to a plain draft" (
  seed: Int,
  min_size: SmallSize,
  edits: List<Edit>,
) {
  check_against_plain<1>(dense_puzzle(seed, 20, min_size, false), seed, edits)
  check_against_plain<2>(random_puzzle(seed, 20, min_size, true), seed, edits)
}
