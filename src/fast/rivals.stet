// Tells cheaply that a last piece can't finish a plan.
//
// Each piece has to have the squares that only it can reach, and so *needs* their partners too. For
// nearly every last piece that covers the gaps, two pieces need the same square, and settling gives
// up in its first round.
import hint
import ./board { Board }
import ./grid { Grid }
import ./lookups { Lookup }
import ./patches { PatchId, Patches }
import ./plan { Plan }

// Returns how many patches at the start of the list are sure to fail like that. Each has to cover
// the gaps.
pub inline fn count_doomed<n>(
  grid: Grid<n>,
  patches: Patches<n>,
  plan: Plan<n>,
  ids: [PatchId],
) -> Int {
  cover = plan.cover()
  (gaps, uncontested) = (grid.all.without(cover.once), cover.once.without(cover.twice))
  if n <= 2 {
    return count_by_lookups(grid, patches, plan, ids, gaps, uncontested)
  }

  ids.find_where(id => {
    not is_in_the_way(grid, patches, plan, id, gaps, uncontested.without(patches.squares[id]))
  }) else ids.size
}

simd fn count_by_lookups<n>(
  grid: Grid<n>,
  patches: Patches<n>,
  plan: Plan<n>,
  ids: [PatchId],
  gaps: Board<n>,
  uncontested: Board<n>,
) -> Int {
  hint.no_inline()

  // For each square, these have up to two uncontested squares whose slots need it. They don't if
  // the last piece can have the uncontested square instead.
  nothing = Lookup { bytes: [u8(0); 64], bits: [u8(0); 64] }
  var firsts = [nothing; 2 * n], seconds = [nothing; 2 * n]
  for slot in plan.slots() {
    partners = patches.partners_in(grid, slot.patch)
    for w in 0..2 * n {
      (low, high) = (n * (1 - w / n), n * (1 - w / n) + n - 1)
      lookup = Lookup.of(partners[w * grid.per_word..][..64])
      needed = lookup.find(uncontested.words[low], uncontested.words[high]) & slot.reach.words[w]
      seconds[w] = seconds[w].blend(firsts[w], needed)
      firsts[w] = firsts[w].blend(lookup, needed)
    }
  }

  for count, id in ids {
    (patch, partners) = (patches.squares[id], patches.partners_in(grid, id))
    var contested: u64 = 0
    for w in 0..2 * n {
      (low, high) = (n * (1 - w / n), n * (1 - w / n) + n - 1)
      kept =
        (~patch.words[low] | plan.taken.words[low], ~patch.words[high] | plan.taken.words[high])
      (first, second) = (firsts[w].find(kept.0, kept.1), seconds[w].find(kept.0, kept.1))
      last = Lookup.of(partners[w * grid.per_word..][..64]).find(gaps.words[low], gaps.words[high])
      contested |= (first & second) | ((first | second) & last & patch.words[w])
    }

    if contested == 0 { return count }
  }

  ids.size
}

// Large puzzles are mirrored a square at a time, but they have so many gaps that a few will do.
inline fn is_in_the_way<n>(
  grid: Grid<n>,
  patches: Patches<n>,
  plan: Plan<n>,
  id: Int,
  gaps: Board<n>,
  kept: Board<n>,
) -> Bool {
  for k in 0..2 * n {
    side = k / n
    var left = gaps.words[k]
    while left != 0 {
      partner = grid.partner_from(patches.moves[id], side, 64 * k + left.trailing_zeros())
      var lost = Board.empty<n>()
      for slot in plan.slots() {
        lost =
          lost.plus(grid.only(grid.partner_from(slot.move, 1 - side, partner)).within(slot.reach))
      }

      if lost.meets(kept) { return true }
      left &= left - 1
    }
  }

  false
}
