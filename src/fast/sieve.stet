// Sifts the choices for the last piece but one, and keeps those that might leave gaps that one more
// patch could cover.
//
// It takes some of the gaps as *probes*, in a few groups. For each subset of a group, it works out
// once which patches hold all of those probes. A choice then needs just one row from each group to
// be tested against a whole block of patches.
part proofs/sieve

import ./board { Board, is_set, members_are_counted }
import ./covers { is_among, is_cover, nonzero_words }
import ./grid { Grid, way_count }
import ./lookups { Lane, Lookup }
import ./patches { PatchId, Patches, Row, block_size, row_for, row_of, row_words, rows_per_word }

const group_count = 7
const group_size = 5
const probe_count = group_count * group_size

// The table has a row for each subset of each group. One more at the end lets a row be read from
// any byte's offset with no check.
type Subsets = [u64; subset_words]
const words_per_group = row_words << group_size
const subset_words = words_per_group * group_count + row_words

// It's quicker to let this many choices through than to work out the rows for them.
const too_few_to_sift = 4

// `missed` has a byte for each group, with a bit for each probe that the patch doesn't hold. Those
// are the byte's top bits, so that it's where the subset's row starts in a table of words. It takes
// a patch of at least `size` squares to cover what's left. `rank` is its place among the holders.
data Choice { missed: [u8; 8], rank: u16, size: u16 }

// The square's holders are kept for as long as it's the same square.
pub type Sieve {
  square: Int? = none,
  pub readonly holders: List<PatchId>,
  holder_count: Int = 0,
  choices: List<Choice>,
  ranks: List<u16>,
}

pub fn Sieve.new(most_holders: Int) -> Sieve {
  Sieve {
    holders: List.filled(most_holders, PatchId(0)),
    choices: List.filled(most_holders, Choice { missed: [0; 8], rank: 0, size: 0 }),
    ranks: List.filled(most_holders + 1, u16(0)),
  }
}

// Puts the squares in a good order for probes: the hardest to cover come first, but those that are
// beside an earlier one wait for a later round.
pub fn probe_order<n>(grid: Grid<n>, scarce_first: [u16]) -> List<u16> {
  var order = List<u16>(), left = copy grid.all
  while not left.is_empty() {
    var open = copy left
    for square in scarce_first {
      if not open.has(square) { continue }
      order.push(square)
      left = left.without(grid.only(square))
      open = open.without(grid.beside(square))
    }
  }

  order
}

// Looks at the patches before `end` that hold the square. Returns a bit for each, which is clear if
// it leaves more than `most` gaps, or gaps that no patch can cover.
pub fn Sieve.sift<n>(
  edit self,
  grid: Grid<n>,
  patches: Patches<n>,
  order: [u16],
  square: Int,
  end: Int,
  gaps: Board<n>,
  most: Int,
) -> [u64; way_count * n] {
  claim if (old self).is_for(grid, patches) { @is_for(grid, patches) }
  claim every id in 0..end {
    if (old self).is_for(grid, patches) and is_promising(grid, patches, id, square, gaps, most) {
      any rank, holder in @holders { holder == id and is_set(result, rank) }
    }
  }

  if @square != square { @list_holders(grid, patches, square) }
  count = patches.count_holders(square, end)

  // The holders are in order, so this confirms the count, which then needs no proof.
  if count < @holder_count and @holders[count] < end { panic("a holder wasn't counted") }
  prove every id in 0..end {
    if (old self).is_for(grid, patches) and is_holder(grid, patches, id, square) {
      is_among(@holders, count, id)
    }
  }

  probes = probes_for(grid, order, square, gaps)
  kept = list_choices(
    patches.squares,
    @holders[..count],
    gaps,
    most,
    probes.lookup,
    edit @choices[..count],
  )
  spec listed = @choices[..kept]
  hits = find_coverable(patches, probes.rows, edit @choices[..kept], edit @ranks)
  prove every rank in 0..count {
    if is_promising(grid, patches, @holders[rank], square, gaps, most) {
      is_among(@ranks, hits, rank)
    }
  } by {
    promising_choice_passes(grid, patches, probes, listed, rank, @holders[rank], gaps)
  }

  var coverable = [u64(0); way_count * n]
  for at, rank in @ranks[..hits] {
    invariant every done in 0..at { is_set(coverable, @ranks[done]) }

    set_bit(edit coverable, rank)
  }

  coverable
}

inline fn set_bit(edit words: [u64], bit: u16) {
  claim every other: Int {
    is_set(words, other) == (is_set(old words, other) or other == bit)
  }

  words[bit / 64] |= u64(1) << Int(bit % 64)
}

// Each probe has a lane of the lookup, and a row of the index.
data Probes { lookup: Lookup, rows: [u16; probe_count] }

inline fn probes_for<n>(grid: Grid<n>, order: [u16], square: Int, gaps: Board<n>) -> Probes {
  claim result.are_set(n, probe_count)

  // If there are too few gaps, the square stands in for the rest. No choice misses it.
  var squares = [u16(square); probe_count + 1], found = 0
  others = gaps.without(grid.only(square))
  for other in order {
    if found == probe_count { break }
    squares[found] = other
    found += Int(others.has(other))
  }

  squares[found] = u16(square)
  var probes = Probes { lookup: Lookup.empty(), rows: [u16(0); probe_count] }
  for group in 0..group_count {
    for at in 0..group_size {
      invariant probes.are_set(n, group_size * group + at)

      probe = squares[group_size * group + at]
      if probe >= 128 * n { panic("a probe is a square") }
      probes.lookup.set(8 * group + 3 + at, probe)
      probes.rows[group_size * group + at] = u16(row_of(probe >> 6, probe & 63))
    }
  }

  probes
}

fn Sieve.list_holders<n>(edit self, grid: Grid<n>, patches: Patches<n>, square: Int) {
  claim @square == square and @is_for(grid, patches)

  edit holders = @holders[..]
  var count = 0
  for id in patches.holders_of(square, patches.at_least(grid.puzzle.min_size)) {
    invariant every holder: Int {
      if is_holder(grid, patches, holder, square) {
        is_ranked(holders, count, holder)
          or (_rest.has_left(holder) and every at in 0..count { holders[at] < holder })
      }
    }

    holders[count] = u16(id)
    count += 1
  }

  (@square, @holder_count) = (square, count)
}

// Returns how many it has put at the start of `choices`.
simd fn list_choices<n>(
  squares: [Board<n>],
  ids: [PatchId],
  gaps: Board<n>,
  most: Int,
  probes: Lookup,
  edit choices: [Choice],
) -> Int {
  require ids.size == choices.size, ids.size <= u16.max_value()
  claim result <= choices.size and every done in 0..ids.size {
    if squares.get(ids[done]) is some(patch) and gaps.without(patch).members().size <= most {
      has_choice(choices, result, done, probes, gaps.without(patch))
    }
  }

  (open, lookup) = (copy gaps, copy probes)
  var kept = 0
  for rank, id in ids {
    (choice, gaps_left) = choice_for(open.without(squares[id]), lookup, u16(rank))
    choices[kept] = choice
    kept += Int(gaps_left <= u64(most))
  }

  kept
}

// Also returns how many gaps are left.
inline fn choice_for<n>(left: Board<n>, probes: Lookup, rank: u16) -> (Choice, u64) {
  claim result.0.rank == rank and result.0.leaves(probes, left) and result.1 == left.members().size

  missed = probes.find_in(left)

  // These count squares, so they can't wrap.
  var counts = [u64(0); 2 * n], in_first: u64 = 0, in_second: u64 = 0
  for k in 0..2 * n { counts[k] = u64(left.words[k].count_ones()) }
  for k in 0..n {
    invariant in_first == left.half(0).words[..k].sum(word => word.count_ones())
      and in_first <= 64 * k
    invariant in_second == left.half(1).words[..k].sum(word => word.count_ones())
      and in_second <= 64 * k

    (in_first, in_second) = (in_first +% counts[k], in_second +% counts[n + k])
  }

  proof {
    members_are_counted(left.half(0).words)
    members_are_counted(left.half(1).words)
    members_are_counted(left.words)
    prove left.words == left.half(0).words[..] + left.half(1).words[..]
    bytes_have_the_bits(missed)
  }

  (
    Choice { missed: missed.le_bytes(), rank, size: u16.wrap(max(in_first, in_second)) },
    in_first +% in_second,
  )
}

// Lists the ranks of the choices that get through, and returns how many there are.
simd fn find_coverable<n>(
  patches: Patches<n>,
  probe_rows: [u16; probe_count],
  edit choices: [Choice],
  edit ranks: [u16],
) -> Int {
  claim every choice in old choices {
    every cover: Int {
      if choice.passes(patches, probe_rows, cover) { is_among(ranks, result, choice.rank) }
    }
  }

  var holding = [u64(0); subset_words], left = choices.size, found = 0
  for block, index in patches.holders {
    // A choice that has a cover has got through, or is waiting for that cover's block.
    invariant every choice in old choices {
      every cover: Int {
        if choice.passes(patches, probe_rows, cover) {
          is_among(ranks, found, choice.rank)
            or (cover >= block_size * block and is_between(choices, 0, left, choice))
        }
      }
    }

    invariant 0 <= left <= choices.size and found >= 0

    if left <= too_few_to_sift { break }
    list_subsets(index, probe_rows, edit holding)

    // A choice stays in the list while it has no cover, and the next block has large enough
    // patches.
    next_size = u16(patches.sizes.get(block_size * (block + 1)) else 0)
    var kept = 0
    for at in 0..left {
      invariant every choice in old choices {
        every cover: Int {
          if choice.passes(patches, probe_rows, cover) {
            is_among(ranks, found, choice.rank)
              or (cover >= block_size * block and is_between(choices, at, left, choice))
              or (cover >= block_size * (block + 1) and is_between(choices, 0, kept, choice))
          }
        }
      }

      has_cover = may_have_cover(choices[at], holding)
      tried = choices[at]
      prove every cover in block_size * block..block_size * (block + 1) {
        if tried.passes(patches, probe_rows, cover) { has_cover }
      } by {
        cover_is_in_subsets(patches, probe_rows, holding, tried, cover)
      }

      ranks[found] = tried.rank
      choices[kept] = tried
      found += Int(has_cover)
      kept += Int((not has_cover) & (tried.size <= next_size))
    }

    left = kept
  }

  for at in 0..left {
    invariant every choice in old choices {
      every cover: Int {
        if choice.passes(patches, probe_rows, cover) {
          is_among(ranks, found + at, choice.rank) or is_between(choices, at, left, choice)
        }
      }
    }

    ranks[found + at] = choices[at].rank
  }

  found + left
}

// For each subset of each group, works out which of a block's patches hold all of those probes.
inline fn list_subsets(index: [Row], probe_rows: [u16; probe_count], edit holding: Subsets) {
  claim has_subsets(holding, index, probe_rows, words_per_group * group_count)

  for group in 0..group_count {
    var rows = [[u64(0); row_words]; group_size]
    for at in 0..group_size { rows[at] = index[probe_rows[group_size * group + at]] }
    for subset in 0..1 << group_size {
      held = held_by_all(rows, subset)
      prove every k in 0..row_words {
        every bit in 0..64 {
          if is_in_subset(
            index,
            probe_rows,
            words_per_group * group + row_words * subset + k,
            bit,
          ) {
            has_bit(held[k], bit)
          }
        }
      }

      for k in 0..row_words {
        holding[words_per_group * group + row_words * subset + k] = held[k]
      }
    }
  }
}

inline fn held_by_all(rows: [Row; group_size], subset: Int) -> Row {
  claim has_all_common(result, rows, subset)

  var held = [u64.max_value(); row_words]
  for at in 0..group_size {
    if (subset >> at) & 1 == 1 {
      for k in 0..row_words { held[k] &= rows[at][k] }
    }
  }

  held
}

inline fn may_have_cover(choice: Choice, holding: Subsets) -> Bool {
  claim every k in 0..row_words {
    every bit in 0..64 {
      if choice.is_held(holding, k, bit) { result }
    }
  }

  var passed = [u64.max_value(); row_words]
  for group in 0..group_count {
    invariant every word in 0..row_words {
      every bit in 0..64 {
        if choice.is_held(holding, word, bit) { has_bit(passed[word], bit) }
      }
    }

    from = words_per_group * group + Int(choice.missed[group])
    for k in 0..row_words { passed[k] &= holding[from + k] }
  }

  nonzero_words(passed) != 0
}

// Its list has the holders of its square, if it has one.
pub spec fn Sieve.is_for<n>(self, grid: Grid<n>, patches: Patches<n>) -> Bool {
  opaque

  every id: Int {
    if @square is some(square) and is_holder(grid, patches, id, square) {
      is_ranked(@holders, @holder_count, id)
    }
  }
}

// The patch holds the square, and leaves few enough gaps, which another can cover.
pub spec fn is_promising<n>(
  grid: Grid<n>,
  patches: Patches<n>,
  id: Int,
  square: Int,
  gaps: Board<n>,
  most: Int,
) -> Bool {
  opaque

  claim if result { is_holder(grid, patches, id, square) }

  if not is_holder(grid, patches, id, square) { return false }
  left = gaps.without(patches.squares[id])
  left.members().size <= most and any cover: Int { is_cover(patches, cover, left, 0) }
}
