import ../bitboard { Bitboard }
import ../draft as plain_draft
import ../helpers { dense_puzzle, random_puzzle }
import ../overlays
import ./grid { PlainBoard }
import ../cut

type Square = Int where 0 <= it < 40
type SmallSize = Int where 1 <= it <= 4
type Edit = fill(Square) | wedge(Square) | annex(Square) | carve(Square) | spread | drop | shuffle

fn check_against_plain<n>(puzzle: cut.Puzzle, seed: Int, edits: [Edit]) {
  (laid, slow) = (Grid.new<n>(puzzle), overlays.overlays_of<PlainBoard>(puzzle))
  index = Patches.of(laid) else panic("there are few patches")
  (fits, size) = (Fitter.new(laid, index), puzzle.min_size)
  var fast = Draft.new(laid), rng = random.new(seed), spent = Budget.new(0)
  var plain = plain_draft.empty_draft(slow), plain_rng = random.new(seed), expected = Budget.new(0)
  var lanes = Candidates.new<n>(), order = [u8(0); 20]
  for change in [Edit.fill(0), :fill(39), :fill(10)].list() + edits {
    at = match change {
      :fill(square) | :wedge(square) | :annex(square) | :carve(square) => square
      else => 0
    }

    square = laid.number(at / laid.area, at % laid.area)
    match change {
      :fill(_) => if plain.bare.has(at) {
        expect fast.fill(laid, index, fits, square, size, edit lanes, edit rng, edit spent)
          == plain.fill(slow, at, size, edit plain_rng, edit expected)
      }
      :wedge(_) => if plain.bare.has(at) {
        expect fast.wedge(laid, index, square, size, edit rng, edit spent)
          == plain.wedge(slow, at, size, edit plain_rng, edit expected)
      }
      :annex(_) => if plain.bare.has(at) {
        expect fast.annex(laid, index, square, size, edit spent)
          == plain.annex(slow, at, size, edit expected)
      }
      :carve(_) => {
        fast.carve(laid, index, blob(laid, square, laid.all, 4, edit rng), size, edit spent)
        plain.carve(
          slow,
          plain_draft.blob(slow, at, slow.all, 4, edit plain_rng),
          size,
          edit expected,
        )
      }
      :spread => {
        fast.spread(laid, index, edit spent)
        fast.charge_for_spread(index, edit spent)
        for _ in 0..2 { plain.spread(slow, edit expected) }
      }
      :drop => if fast.size > 0 {
        fast.drop(0)
        plain.drop(0)
      }
      :shuffle => {
        before = copy fast
        fast.shuffle_from(before, edit order, edit rng)
        plain.shuffle(edit plain_rng)
      }
    }

    expect fast.parts().map(part => (Int(part.patch), laid.plain(part.squares)))
      == plain.parts.map(part => (part.patch, part.squares))
    expect laid.plain(fast.bare) == plain.bare and spent == expected
    expect rng.next() == plain_rng.next()
  }
}

test "each edit does what it does to a plain draft" (
  seed: Int,
  min_size: SmallSize,
  edits: List<Edit>,
) {
  check_against_plain<1>(dense_puzzle(seed, 20, min_size, false), seed, edits)
  check_against_plain<2>(random_puzzle(seed, 20, min_size, true), seed, edits)
}
