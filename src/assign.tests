import random
import ./bitboard { Fixed }
import ./helpers { dense_puzzle }

type Board = Fixed<1>

// A slot's patch, and the square that it starts with.
data Choice { patch: Int, square: Int }

fn is_valid(laid: Overlays<Board>, choices: [Choice], pieces: [Board], min_size: Int) -> Bool {
  var covered = copy laid.nothing
  for at, piece in pieces {
    patch = laid.patches[choices[at].patch]
    if not (patch.squares.has_all(piece) and piece.has(choices[at].square)) { return false }
    own = piece.within(laid.first)
    if piece != laid.with_partners(patch, own) or piece.meets(covered) { return false }
    if laid.flood(choices[at].square, own) != own or own.count() < min_size { return false }
    covered.add_all(piece)
  }

  covered == laid.all
}

// Tries each piece for each square from `square` on.
fn can_finish(
  laid: Overlays<Board>,
  choices: [Choice],
  pieces: List<Board>,
  square: Int,
  min_size: Int,
) -> Bool {
  if square == laid.area { return is_valid(laid, choices, pieces, min_size) }
  for at, choice in choices {
    patch = laid.patches[choice.patch]
    if not patch.squares.has(square) { continue }
    partner = laid.partner(patch, square)
    if pieces.any(piece => piece.has(partner)) { continue }
    var next = copy pieces
    next[at].add(square)
    next[at].add(partner)
    if can_finish(laid, choices, next, square + 1, min_size) { return true }
  }

  false
}

// Each patch is the best of a few at filling gaps, and starts in one if it can, so that many plans
// get as far as matching.
fn random_choices(laid: Overlays<Board>, count: Int, edit rng: random.Rng) -> List<Choice> {
  var choices = List<Choice>(), gaps = copy laid.all
  for _ in 0..count {
    tries = List.filled_by(40, _ => rng.below(laid.patches.size / 4))
    at = tries.max_by(i => laid.patches[i].squares.count_within(gaps)) else panic("there are tries")
    patch = laid.patches[at]
    fresh = laid.with_partners(patch, patch.squares.within(gaps)).within(laid.first)
    choices.push(Choice { patch: at, square: rng.choice(fresh.list()) else return choices })
    gaps.remove_all(patch.squares)
  }

  choices
}

test "it assigns the squares just when trying every way would" {
  var possible = 0, impossible = 0
  for seed in 0..100 {
    laid = overlays.overlays_of<Board>(dense_puzzle(seed, 12 + seed % 3, 1, false))
    var rng = random.new(seed)
    for round in 0..300 {
      choices = random_choices(laid, 5, edit rng)
      min_size = 1 + round % 2
      var trial = plan.empty_plan(laid, choices.size, min_size), budget = Budget.new(1 << 40)
      is_open = choices.all(choice => trial.add(laid, choice.patch, choice.square))
        and trial.settle(laid, edit budget)
      if not is_open { continue }
      if assign(laid, trial, edit budget) is some(pieces) {
        expect is_valid(laid, choices, pieces, min_size)
        possible += 1
      } else {
        expect not can_finish(laid, choices, List.filled(choices.size, laid.nothing), 0, min_size)
        impossible += 1
      }
    }
  }

  // Both answers came up often enough.
  expect possible >= 20 and impossible >= 20
}
