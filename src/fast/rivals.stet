// Tells cheaply that a last piece can't finish a plan.
//
// Each piece has to have the squares that only it can reach, and so *needs* their partners too. For
// nearly every last piece that covers the gaps, two pieces need the same square, and settling gives
// up in its first round.
part proofs/rivals

import ../answer { Answer }
import ../bitboard { pop_bit }
import ./board { Board, Half, Side, is_set }
import ./covers { is_among }
import ./grid { Grid }
import ./lookups { Lookup }
import ./patches { PatchId, Patches }
import ./plan { Cover, Plan }

// Lists in `places` where those patches are in `ids` that aren't sure to fail like that, and
// returns how many there are. Each has to cover the gaps.
pub inline fn find_viable<n>(
  grid: Grid<n>,
  patches: Patches<n>,
  plan: Plan<n>,
  cover: Cover<n>,
  ids: [PatchId],
  edit places: [u16],
) -> Int {
  claim every place, id in ids {
    if can_finish(grid, patches, plan, cover, id) { is_among(places, result, place) }
  }

  (gaps, uncontested) = (grid.all.without(cover.once), cover.once.without(cover.twice))
  prove every end: Ending {
    if cover.is_of(plan.filled()) and end.is_of(grid, patches, plan) {
      end.agrees_with(grid, plan, gaps, uncontested)
    }
  } by {
    prove every slot in plan.filled() { slot.reaches_piece(grid, patches, end.answer) }
  }

  var count = 0
  for place, id in ids {
    invariant every done in 0..place {
      if can_finish(grid, patches, plan, cover, ids[done]) { is_among(places, count, done) }
    }

    places[count] = u16(place)
    count += Int(n <= 2 or not is_in_the_way(grid, patches, plan, id, gaps, uncontested))
  }

  for side in 0..2 {
    invariant every place, id in ids {
      if can_finish(grid, patches, plan, cover, id) { is_among(places, count, place) }
    }

    if n > 2 or count == 0 { break }
    far = 1 - side
    prove every end: Ending {
      if cover.is_of(plan.filled()) and end.is_of(grid, patches, plan) {
        end.is_seen_from(grid, patches, plan, far, gaps.half(far), uncontested.half(far))
      }
    }

    count = keep_viable(
      grid,
      patches,
      plan,
      side,
      gaps.half(far),
      uncontested.half(far),
      ids,
      edit places[..count],
    )
  }

  count
}

// Looks for rivals in one silhouette. `gaps` and `uncontested` are in the other.
simd fn keep_viable<n>(
  grid: Grid<n>,
  patches: Patches<n>,
  plan: Plan<n>,
  side: Side,
  gaps: Half<n>,
  uncontested: Half<n>,
  ids: [PatchId],
  edit places: [u16],
) -> Int {
  claim result <= places.size
  claim every end: Ending {
    if n <= 2 and end.is_seen_from(grid, patches, plan, 1 - side, gaps, uncontested) {
      end.is_kept(ids, old places, places, result)
    }
  }

  (near, far) = (n * side, n * (1 - side))
  var needs = [Needs { first: Lookup.empty(), second: Lookup.empty() }; n]
  for at, slot in plan.slots() {
    invariant every end: Ending {
      every w in 0..n {
        if n <= 2 and end.is_seen_from(grid, patches, plan, 1 - side, gaps, uncontested) {
          needs[w].is_right(grid, plan, end, near + w, at)
        }
      }
    }

    for w in 0..n {
      invariant every end: Ending {
        every k in 0..n {
          if n <= 2 and end.is_seen_from(grid, patches, plan, 1 - side, gaps, uncontested) {
            needs[k].is_right(grid, plan, end, near + k, at + Int(k < w))
          }
        }
      }

      lookup = patches.partners_of(grid, slot.patch, near + w)
      needed =
        lookup.find(uncontested.words[0], uncontested.words[n - 1]) & slot.reach.words[near + w]
      spec before = needs[w]
      needs[w].second = needs[w].second.blend(needs[w].first, needed)
      needs[w].first = needs[w].first.blend(lookup, needed)
      prove every end: Ending {
        if n <= 2 and end.is_seen_from(grid, patches, plan, 1 - side, gaps, uncontested) {
          needs[w].is_right(grid, plan, end, near + w, at + 1)
        }
      } by {
        prove slot.reaches_piece(grid, patches, end.answer)
        prove every lane in 0..64 {
          has_bit(needed, lane)
            == (slot.reach.holds(64 * (near + w) + lane)
              and lookup.lane(lane).finds([uncontested.words[0], uncontested.words[n - 1]]))
        }

        one_more_need(grid, patches, plan, end, near + w, at, uncontested, lookup, before, needs[w])
      }
    }
  }

  var count = 0
  for at in 0..places.size {
    invariant 0 <= count <= at and places[at..] == (old places)[at..]

    id = ids[places[at]]
    patch = patches.squares[id]
    low = ~patch.words[far] | plan.taken.words[far]
    high = ~patch.words[far + n - 1] | plan.taken.words[far + n - 1]
    var contested: u64 = 0
    for w in 0..n {
      invariant every end: Ending {
        if n <= 2
            and end.is_seen_from(grid, patches, plan, 1 - side, gaps, uncontested)
            and end.patch == id {
          contested == 0
        }
      }

      (first, second) = (needs[w].first.find(low, high), needs[w].second.find(low, high))
      partners = patches.partners_of(grid, id, near + w)
      last = partners.find(gaps.words[0], gaps.words[n - 1])
      rivals = (first & second) | ((first | second) & last & patch.words[near + w])
      prove every end: Ending {
        if n <= 2
            and end.is_seen_from(grid, patches, plan, 1 - side, gaps, uncontested)
            and end.patch == id {
          rivals == 0
        }
      } by {
        lane = rivals.trailing_zeros() % 64
        lane_has_no_rivals(grid, patches, plan, end, near + w, lane, gaps, partners, needs[w])
        prove not has_bit(rivals, lane)
      }

      contested |= rivals
    }

    places[count] = places[at]
    count += Int(contested == 0)
  }

  count
}

// For each square of a word, these have up to two uncontested squares whose slots need it. They
// don't if the last piece can have the uncontested square instead.
data Needs { first: Lookup, second: Lookup }

// Large puzzles are mirrored a square at a time, but they have so many gaps that a few will do.
inline fn is_in_the_way<n>(
  grid: Grid<n>,
  patches: Patches<n>,
  plan: Plan<n>,
  id: Int,
  gaps: Board<n>,
  uncontested: Board<n>,
) -> Bool {
  claim every end: Ending {
    if end.is_of(grid, patches, plan)
        and end.patch == id
        and end.agrees_with(grid, plan, gaps, uncontested) {
      not result
    }
  }

  kept = uncontested.without(patches.squares[id])
  for k in 0..2 * n {
    side = k / n
    var left = gaps.words[k]
    while left != 0 {
      invariant every bit in 0..64 {
        if has_bit(left, bit) { gaps.holds(64 * k + bit) }
      }

      gap = 64 * k + pop_bit(edit left)
      partner = grid.partner_from(patches.moves[id], side, gap)
      prove every end: Ending {
        if end.is_of(grid, patches, plan)
            and end.patch == id
            and end.agrees_with(grid, plan, gaps, uncontested) {
          grid.owner(end.answer, partner) == end.piece and Int(partner >= 64 * n) == 1 - side
        }
      }

      var lost = Board.empty<n>()
      for slot in plan.slots() {
        rival = grid.partner_from(slot.move, 1 - side, partner)
        prove every end: Ending {
          if end.is_of(grid, patches, plan)
              and end.patch == id
              and end.agrees_with(grid, plan, gaps, uncontested) {
            not (slot.reach.holds(rival) and kept.holds(rival))
          }
        } by {
          prove slot.reaches_piece(grid, patches, end.answer)
            and slot.piece(grid, end.answer) != end.piece
          prove grid.owner(end.answer, rival) != slot.piece(grid, end.answer)
        }

        lost = lost.plus(grid.only(rival).within(slot.reach))
      }

      if lost.meets(kept) { return true }
    }
  }

  false
}

// A way to finish a plan with one more piece, which is in this patch.
pub spec data Ending { answer: Answer, piece: Int, patch: Int }

pub spec fn Ending.is_of<n>(self, grid: Grid<n>, patches: Patches<n>, plan: Plan<n>) -> Bool {
  plan.fits(grid, patches, @answer)
    and 0 <= @piece < @answer.tiles.size
    and @patch == patches.patch_for(grid, @answer, @piece)
    and (every slot in plan.filled() { slot.piece(grid, @answer) != @piece })
    and every square: Int {
      if plan.is_for_a_spare(grid, @answer, square) { grid.owner(@answer, square) == @piece }
    }
}

pub spec fn can_finish<n>(
  grid: Grid<n>,
  patches: Patches<n>,
  plan: Plan<n>,
  cover: Cover<n>,
  id: Int,
) -> Bool {
  opaque

  cover.is_of(plan.filled())
    and any end: Ending { end.is_of(grid, patches, plan) and end.patch == id }
}
