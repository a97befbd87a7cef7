// Finds the patches that can fill a plan's gaps.
import ./board { Board }
import ./patches { PatchId, Patches, Row, row_of }

// The rows of the index for a few of the gaps. Squares that are close together are in much the same
// patches, so these are the lowest and the highest gap in each of some bands.
data Probes<n> { rows: [Int; 4 * max(n, 2)] }

inline fn probes_for<n>(patches: Patches<n>, gaps: Board<n>) -> Probes<n> {
  var rows = [0; 4 * max(n, 2)]
  for band in 0..2 * max(n, 2) {
    word = if n == 1 { band / 2 } else { band }
    mask = if n > 1 {
      u64.max_value()
    } else if band % 2 == 0 {
      patches.upper_half
    } else {
      ~patches.upper_half
    }

    bits = gaps.words[word] & mask
    rows[2 * band] = row_of(word, bits.trailing_zeros())
    rows[2 * band + 1] = row_of(word, 63 - bits.leading_zeros())
  }

  Probes { rows }
}

inline fn Probes.passed<n>(self, index: [Row; 130 * n + 1]) -> Row {
  var passed = index[@rows[0]]
  for at in 1..4 * max(n, 2) {
    for k in 0..8 { passed[k] &= index[@rows[at]][k] }
  }

  passed
}

// Returns how many patches are large enough to cover the gaps.
inline fn large_enough<n>(patches: Patches<n>, gaps: Board<n>, min_size: Int) -> Int {
  patches.at_least(max(min_size, max(gaps.half(0).count(), gaps.half(1).count())))
}

// Visits the patches that have at least `min_size` squares and hold all of the gaps, in order,
// until `visit` returns false. Returns false if it did.
inline fn each_probed<n>(
  patches: Patches<n>,
  gaps: Board<n>,
  min_size: Int,
  visit: fn(Int) -> Bool,
) -> Bool {
  end = large_enough(patches, gaps, min_size)
  probes = probes_for(patches, gaps)
  for block, index in patches.holders[..(end + 511) >> 9] {
    var passed = probes.passed(index), groups: u64 = 0
    for k in 0..8 {
      groups |= if passed[k] != 0 { u64(1) << k } else { 0 }
    }

    while groups != 0 {
      group = groups.trailing_zeros() & 7
      bits = passed[group]
      id = 512 * block + 64 * group + bits.trailing_zeros()
      if id >= end { return true }
      if not visit(id) { return false }
      passed[group] = bits & (bits -% 1)
      groups ^= u64(Int(bits & (bits -% 1) == 0)) << group
    }
  }

  true
}

// Lists those patches at the start of `ids`, and returns how many there are.
pub simd fn list_covers<n>(
  patches: Patches<n>,
  gaps: Board<n>,
  min_size: Int,
  edit ids: [PatchId],
) -> Int {
  var count = 0
  _ = each_probed(patches, gaps, min_size, id => {
    ids[count] = u16(id)
    count += Int(patches.squares[id].has_all(gaps))
    true
  })

  count
}

pub simd fn can_one_cover<n>(patches: Patches<n>, gaps: Board<n>, min_size: Int) -> Bool {
  gaps.is_empty()
    or not each_probed(patches, gaps, min_size, id => not patches.squares[id].has_all(gaps))
}

// Returns the most gaps that any patch holds, and how many patches have to be tried, from the
// largest down, before the rest are too small to hold more.
pub simd fn most_covered<n>(patches: Patches<n>, gaps: Board<n>) -> (Int, Int) {
  var most = 0, tried = 0
  while tried + 32 <= patches.count {
    boards = patches.squares[tried..tried + 32]
    var counts = [u16(0); 32]
    for group in 0..8 {
      // Each lane has the counts for one word of four patches. None is over 510, so none wraps.
      var packed = [u64(0); 2 * n], total: u64 = 0
      for at in 0..4 {
        held = boards[4 * group + at].within(gaps)
        for k in 0..2 * n { packed[k] |= u64(held.words[k].count_ones()) <<% (16 * at) }
      }

      for k in 0..2 * n { total +%= packed[k] }
      for at in 0..4 { counts[4 * group + at] = u16.wrap(total >> (16 * at)) }
    }

    var best: u16 = 0
    for k in 0..32 { best = max(best, counts[k]) }
    if 2 * Int(patches.sizes[tried + 31]) <= max(most, Int(best)) { break }
    (most, tried) = (max(most, Int(best)), tried + 32)
  }

  while tried < patches.count and 2 * Int(patches.sizes[tried]) > most {
    most = max(most, patches.squares[tried].within(gaps).count())
    tried += 1
  }

  (most, tried)
}
