import ./bitboard { Fixed }
import ./helpers { dense_puzzle, puzzle_of }

type Board = Fixed<1>
type Square = Int where 0 <= it < 40
type SmallSize = Int where 1 <= it <= 4
type Edit = fill(Square) | wedge(Square) | annex(Square) | carve(Square) | spread | drop

fn check_sound(laid: Overlays<Board>, draft: Draft<Board>, min_size: Int) {
  var covered = copy draft.bare
  for part in draft.parts {
    patch = laid.patches[part.patch]
    own = part.squares.within(laid.first)
    expect patch.squares.has_all(own) and part.squares == laid.with_partners(patch, own)
    expect own.count() >= min_size and laid.flood(own.list()[0], own) == own
    expect not covered.meets(part.squares)
    covered.add_all(part.squares)
  }

  expect covered == laid.all
}

test "after any edits, the pieces are sound and the rest is bare" (
  seed: Int,
  min_size: SmallSize,
  edits: List<Edit>,
) {
  laid = overlays.overlays_of<Board>(dense_puzzle(seed, 20, min_size, false))
  var draft = empty_draft(laid), rng = random.new(seed), budget = Budget.new(0)
  for change in [Edit.fill(0), :fill(39), :fill(10)].list() + edits {
    match change {
      :fill(square) => if draft.bare.has(square) {
        expect draft.fill(laid, square, min_size, edit rng, edit budget) != draft.bare.has(square)
      }
      :wedge(square) => if draft.bare.has(square) {
        expect draft.wedge(laid, square, min_size, edit rng, edit budget) != draft.bare.has(square)
      }
      :annex(square) => if draft.bare.has(square) {
        expect draft.annex(laid, square, min_size, edit budget) != draft.bare.has(square)
      }
      :carve(square) => {
        draft.carve(laid, laid.neighbors[square], min_size, edit budget)
        expect draft.bare.has_all(laid.neighbors[square])
      }
      :spread => draft.spread(laid, edit budget)
      :drop => if not draft.parts.is_empty() { draft.drop(0) }
    }

    check_sound(laid, draft, min_size)
  }
}

test "a piece that's cut in two keeps its larger part, and can spread back" {
  laid = overlays.overlays_of<Board>(puzzle_of("######", "######"))
  var draft = empty_draft(laid), rng = random.new(1), budget = Budget.new(0)
  expect draft.fill(laid, 0, 1, edit rng, edit budget) and draft.bare.is_empty()
  draft.carve(laid, laid.only(2), 1, edit budget)
  expect draft.bare.within(laid.first).list() == [0, 1, 2]
  draft.spread(laid, edit budget)
  expect draft.bare.is_empty()
}
