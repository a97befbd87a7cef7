// Tells cheaply that a last piece can't finish a plan.
//
// Each piece has to have the squares that only it can reach, and so *needs* their partners too. For
// nearly every last piece that covers the gaps, two pieces need the same square, and settling gives
// up in its first round.
import ./board { Board, Half, Side }
import ./grid { Grid }
import ./lookups { Lookup }
import ./patches { PatchId, Patches }
import ./plan { Cover, Plan }

// Lists in `places` where those patches are in `ids` that aren't sure to fail like that, and
// returns how many there are. Each has to cover the gaps.
pub inline fn find_viable<n>(
  grid: Grid<n>,
  patches: Patches<n>,
  plan: Plan<n>,
  cover: Cover<n>,
  ids: [PatchId],
  edit places: [u16],
) -> Int {
  (gaps, uncontested) = (grid.all.without(cover.once), cover.once.without(cover.twice))
  var count = 0
  for place, id in ids {
    places[count] = u16(place)
    count += Int(n <= 2 or not is_in_the_way(grid, patches, plan, id, gaps, uncontested))
  }

  for side in 0..2 {
    if n > 2 or count == 0 { break }
    far = 1 - side
    count = keep_viable(
      grid,
      patches,
      plan,
      side,
      gaps.half(far),
      uncontested.half(far),
      ids,
      edit places[..count],
    )
  }

  count
}

// Looks for rivals in one silhouette. `gaps` and `uncontested` are in the other.
simd fn keep_viable<n>(
  grid: Grid<n>,
  patches: Patches<n>,
  plan: Plan<n>,
  side: Side,
  gaps: Half<n>,
  uncontested: Half<n>,
  ids: [PatchId],
  edit places: [u16],
) -> Int {
  (near, far) = (n * side, n * (1 - side))

  // For each square, these have up to two uncontested squares whose slots need it. They don't if
  // the last piece can have the uncontested square instead.
  var firsts = [Lookup.empty(); n], seconds = [Lookup.empty(); n]
  for slot in plan.slots() {
    for w in 0..n {
      lookup = patches.partners_of(grid, slot.patch, near + w)
      needed =
        lookup.find(uncontested.words[0], uncontested.words[n - 1]) & slot.reach.words[near + w]
      seconds[w] = seconds[w].blend(firsts[w], needed)
      firsts[w] = firsts[w].blend(lookup, needed)
    }
  }

  var count = 0
  for at in 0..places.size {
    id = ids[places[at]]
    patch = patches.squares[id]
    low = ~patch.words[far] | plan.taken.words[far]
    high = ~patch.words[far + n - 1] | plan.taken.words[far + n - 1]
    var contested: u64 = 0
    for w in 0..n {
      (first, second) = (firsts[w].find(low, high), seconds[w].find(low, high))
      last = patches.partners_of(grid, id, near + w).find(gaps.words[0], gaps.words[n - 1])
      contested |= (first & second) | ((first | second) & last & patch.words[near + w])
    }

    places[count] = places[at]
    count += Int(contested == 0)
  }

  count
}

// Large puzzles are mirrored a square at a time, but they have so many gaps that a few will do.
inline fn is_in_the_way<n>(
  grid: Grid<n>,
  patches: Patches<n>,
  plan: Plan<n>,
  id: Int,
  gaps: Board<n>,
  uncontested: Board<n>,
) -> Bool {
  kept = uncontested.without(patches.squares[id])
  for k in 0..2 * n {
    side = k / n
    var left = gaps.words[k]
    while left != 0 {
      partner = grid.partner_from(patches.moves[id], side, 64 * k + left.trailing_zeros())
      var lost = Board.empty<n>()
      for slot in plan.slots() {
        lost =
          lost.plus(grid.only(grid.partner_from(slot.move, 1 - side, partner)).within(slot.reach))
      }

      if lost.meets(kept) { return true }
      left &= left - 1
    }
  }

  false
}
