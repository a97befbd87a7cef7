// Sifts the choices for the last piece but one, and keeps those that might leave gaps that one more
// patch could cover.
//
// It takes some of the gaps as *probes*, in a few groups. For each subset of a group, it works out
// once which patches hold all of those probes. A choice then needs just one row from each group to
// be tested against 512 patches.
import ./board { Board }
import ./grid { Grid }
import ./lookups { Lookup }
import ./patches { PatchId, Patches, row_of }

const group_count = 7
const group_size = 5
const probe_count = group_count * group_size

// It's quicker to let this many choices through than to work out the rows for them.
const too_few_to_sift = 4

// `missed` has a byte for each group, with a bit for each probe that the patch doesn't hold. Those
// are the byte's top bits, so that it's where the subset's row starts in a table of words. It takes
// a patch of at least `size` squares to cover what's left. `rank` is its place among the holders.
data Choice { missed: [u8; 8], rank: u16, size: u16 }

// The square's holders are kept for as long as it's the same square.
pub type Sieve {
  square: Int? = none,
  pub readonly holders: List<PatchId>,
  choices: List<Choice>,
  ranks: List<u16>,
}

pub fn Sieve.new(most_holders: Int) -> Sieve {
  Sieve {
    holders: List.filled(most_holders, PatchId(0)),
    choices: List.filled(most_holders, Choice { missed: [0; 8], rank: 0, size: 0 }),
    ranks: List.filled(most_holders + 1, u16(0)),
  }
}

// Puts the squares in a good order for probes: the hardest to cover come first, but those that are
// beside an earlier one wait for a later round.
pub fn probe_order<n>(grid: Grid<n>, scarce_first: [u16]) -> List<u16> {
  var order = List<u16>(), left = copy grid.all
  while not left.is_empty() {
    var open = copy left
    for square in scarce_first {
      if not open.has(square) { continue }
      order.push(square)
      left = left.without(grid.only(square))
      open = open.without(grid.beside(square))
    }
  }

  order
}

// Looks at the first `count` patches that hold the square. Returns a bit for each, which is clear
// if it leaves more than `most` gaps, or gaps that no patch can cover.
pub fn Sieve.sift<n>(
  edit self,
  grid: Grid<n>,
  patches: Patches<n>,
  order: [u16],
  square: Int,
  count: Int,
  gaps: Board<n>,
  most: Int,
) -> [u64; 8 * n] {
  if @square != square {
    @list_holders(patches, square, patches.at_least(grid.puzzle.min_size))
  }

  // If there are too few gaps, the square stands in for the rest. No choice misses it.
  var probes = [u16(square); probe_count + 1], found = 0
  others = gaps.without(grid.only(square))
  for other in order {
    if found == probe_count { break }
    probes[found] = other
    found += Int(others.has(other))
  }

  probes[found] = u16(square)
  var lookup = Lookup.empty(), probe_rows = [u16(0); probe_count]
  for group in 0..group_count {
    for at in 0..group_size {
      probe = probes[group_size * group + at]
      lookup.set(8 * group + 3 + at, probe)
      probe_rows[group_size * group + at] = u16(row_of(probe >> 6, probe & 63))
    }
  }

  kept =
    list_choices(patches.squares, @holders[..count], gaps, most, lookup, edit @choices[..count])
  var coverable = [u64(0); 8 * n]
  hits = find_coverable(patches, probe_rows, edit @choices[..kept], edit @ranks)
  for rank in @ranks[..hits] { coverable[rank / 64] |= u64(1) << Int(rank % 64) }
  coverable
}

fn Sieve.list_holders<n>(edit self, patches: Patches<n>, square: Int, end: Int) {
  @square = square
  edit holders = @holders[..]
  var count = 0
  for id in patches.holders_of(square, end) {
    holders[count] = u16(id)
    count += 1
  }
}

// Returns how many it has put at the start of `choices`.
simd fn list_choices<n>(
  squares: [Board<n>],
  ids: [PatchId],
  gaps: Board<n>,
  most: Int,
  probes: Lookup,
  edit choices: [Choice],
) -> Int {
  require ids.size == choices.size, ids.size <= u16.max_value()

  (open, lookup) = (copy gaps, copy probes)
  var kept = 0
  for rank, id in ids {
    left = open.without(squares[id])
    missed = lookup.find_in(left)

    // These count squares, so they can't wrap.
    var counts = [u64(0); 2 * n], in_first: u64 = 0, in_second: u64 = 0
    for k in 0..2 * n { counts[k] = u64(left.words[k].count_ones()) }
    for k in 0..n {
      (in_first, in_second) = (in_first +% counts[k], in_second +% counts[n + k])
    }

    choices[kept] = Choice {
      missed: missed.le_bytes(),
      rank: u16(rank),
      size: u16.wrap(max(in_first, in_second)),
    }

    kept += Int(in_first +% in_second <= u64(most))
  }

  kept
}

// Lists the ranks of the choices that get through, and returns how many there are.
simd fn find_coverable<n>(
  patches: Patches<n>,
  probe_rows: [u16; probe_count],
  edit choices: [Choice],
  edit ranks: [u16],
) -> Int {
  var holding = [u64(0); 256 * group_count + 8], left = choices.size, found = 0
  for block, index in patches.holders {
    if left <= too_few_to_sift { break }
    for group in 0..group_count {
      var rows = [[u64(0); 8]; group_size]
      for at in 0..group_size { rows[at] = index[probe_rows[group_size * group + at]] }
      for subset in 0..1 << group_size {
        var held = [u64.max_value(); 8]
        for at in 0..group_size {
          if (subset >> at) & 1 == 1 {
            for k in 0..8 { held[k] &= rows[at][k] }
          }
        }

        for k in 0..8 { holding[256 * group + 8 * subset + k] = held[k] }
      }
    }

    // A choice stays in the list while it has no cover, and the next block has large enough
    // patches.
    next_size = u16(patches.sizes.get(512 * (block + 1)) else 0)
    var kept = 0
    for at in 0..left {
      var passed = [u64.max_value(); 8], groups: u64 = 0
      for group in 0..group_count {
        from = 256 * group + Int(choices[at].missed[group])
        for k in 0..8 { passed[k] &= holding[from + k] }
      }

      for k in 0..8 {
        groups |= if passed[k] != 0 { u64(1) << k } else { 0 }
      }

      choice = choices[at]
      ranks[found] = choice.rank
      choices[kept] = choice
      found += Int(groups != 0)
      kept += Int((groups == 0) & (choice.size <= next_size))
    }

    left = kept
  }

  for at, choice in choices[..left] { ranks[found + at] = choice.rank }
  found + left
}
