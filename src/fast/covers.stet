// Finds the patches that can fill a plan's gaps.
part proofs/covers

import ../answer { Answer }
import ./grid { Grid, piece_has_half }
import ./board { Board, members_are_counted }
import ./patches {
  Block, PatchId, Patches, Row, block_shift, block_size, row_for, row_of, row_words, rows_per_word,
}

// `most_covered` tries this many patches at a time, so that their counts fill the widest vector.
const batch_size = 32

// The rows of the index for a few of the gaps. Squares that are close together are in much the same
// patches, so these are the lowest and the highest gap in each of some bands.
data Probes<n> { rows: [Int; 4 * max(n, 2)] }

inline fn probes_for<n>(patches: Patches<n>, gaps: Board<n>) -> Probes<n> {
  claim every row in result.rows { is_a_row_for(gaps, row) }

  var rows = [0; 4 * max(n, 2)]
  for band in 0..2 * max(n, 2) {
    word = if n == 1 { band / 2 } else { band }
    mask = if n > 1 {
      u64.max_value()
    } else if band % 2 == 0 {
      patches.upper_half
    } else {
      ~patches.upper_half
    }

    bits = gaps.words[word] & mask
    rows[2 * band] = row_of(word, bits.trailing_zeros())
    rows[2 * band + 1] = row_of(word, 63 - bits.leading_zeros())
    proof ends_have_rows(gaps, word, bits)
  }

  Probes { rows }
}

inline fn Probes.passed<n>(self, index: Block<n>) -> Row {
  claim every k in 0..row_words {
    every bit in 0..64 {
      if every row in @rows { index.get(row) is some(held) and has_bit(held[k], bit) } {
        has_bit(result[k], bit)
      }
    }
  }

  var passed = index[@rows[0]]
  for at in 1..4 * max(n, 2) {
    for k in 0..row_words { passed[k] &= index[@rows[at]][k] }
  }

  passed
}

// Returns how many patches are large enough to cover the gaps.
inline fn large_enough<n>(patches: Patches<n>, gaps: Board<n>, min_size: Int) -> Int {
  patches.at_least(max(min_size, max(gaps.half(0).count(), gaps.half(1).count())))
}

// Lists the patches that have at least `min_size` squares and hold all of the gaps, in order, at
// the start of `ids`. Returns how many it has listed.
inline fn find_covers<n>(
  patches: Patches<n>,
  gaps: Board<n>,
  min_size: Int,
  is_one_enough: Bool,
  edit ids: [PatchId],
) -> Int {
  claim 0 <= result <= ids.size
  claim every cover: Int {
    if is_cover(patches, cover, gaps, min_size) {
      (is_one_enough and result > 0) or is_among(ids, result, cover)
    }
  }

  end = large_enough(patches, gaps, min_size)
  probes = probes_for(patches, gaps)
  prove every cover: Int {
    if is_cover(patches, cover, gaps, min_size) {
      cover < end and every row in probes.rows { patches.is_in_row(row, cover) }
    }
  }

  var count = 0
  for block, index in patches.holders[..(end + block_size - 1) >> block_shift] {
    invariant every cover: Int {
      if is_cover(patches, cover, gaps, min_size) {
        cover >= block_size * block or is_among(ids, count, cover)
      }
    }

    var passed = probes.passed(index), groups = nonzero_words(passed)
    while groups != 0 {
      invariant every cover: Int {
        if is_cover(patches, cover, gaps, min_size) {
          is_ahead(passed, block, cover) or is_among(ids, count, cover)
        }
      }

      id = block_size * block + take_first(edit passed, edit groups)
      if id >= end { return count }
      ids[count] = u16(id)
      count += Int(patches.squares[id].has_all(gaps))
      if is_one_enough and count > 0 { return count }
    }
  }

  count
}

pub inline fn nonzero_words(row: Row) -> u64 {
  claim are_nonzero_words(result, row)

  var groups: u64 = 0
  for k in 0..row_words {
    groups |= if row[k] != 0 { u64(1) << k } else { 0 }
  }

  groups
}

// Clears a row's lowest bit, and returns where it was.
inline fn take_first(edit row: Row, edit groups: u64) -> Int {
  proved require are_nonzero_words(groups, row) and groups != 0
  claim are_nonzero_words(groups, row)
  claim every at: Int {
    if row_has(old row, at) { at == result or (at > result and row_has(row, at)) }
  }

  group = groups.trailing_zeros() & (row_words - 1)
  bits = row[group]
  prove bits != 0 and every k in 0..group { row[k] == 0 }
  prove every bit in 0..64 {
    if has_bit(bits, bit) {
      bit == bits.trailing_zeros()
        or (bit > bits.trailing_zeros() and has_bit(bits & (bits -% 1), bit))
    }
  }

  row[group] = bits & (bits -% 1)
  groups ^= u64(Int(bits & (bits -% 1) == 0)) << group
  64 * group + bits.trailing_zeros()
}

pub simd fn list_covers<n>(
  patches: Patches<n>,
  gaps: Board<n>,
  min_size: Int,
  edit ids: [PatchId],
) -> Int {
  claim every cover: Int {
    if is_cover(patches, cover, gaps, min_size) { is_among(ids, result, cover) }
  }

  find_covers(patches, gaps, min_size, false, edit ids)
}

pub simd fn can_one_cover<n>(patches: Patches<n>, gaps: Board<n>, min_size: Int) -> Bool {
  claim every cover: Int {
    if is_cover(patches, cover, gaps, min_size) { result }
  }

  var found = [PatchId(0)]
  gaps.is_empty() or find_covers(patches, gaps, min_size, true, edit found) > 0
}

// Returns the most gaps that any patch holds, and how many patches have to be tried, from the
// largest down, before the rest are too small to hold more.
pub simd fn most_covered<n>(patches: Patches<n>, gaps: Board<n>) -> (Int, Int) {
  claim result.1 >= 0
  claim if patches.count == patches.sizes.size {
    holds_no_more(patches, gaps, result.0, result.1) and is_too_small(patches, result.1, result.0)
  }

  var most = 0, tried = 0
  while tried + batch_size <= patches.count {
    boards = patches.squares[tried..tried + batch_size]
    var counts = [u16(0); batch_size]
    for group in 0..batch_size / 4 {
      invariant every done in 0..4 * group { counts[done] == count_held(boards[done], gaps) }

      total = count_four(boards, 4 * group, gaps)
      for at in 0..4 { counts[4 * group + at] = u16.wrap(total >> (16 * at)) }
    }

    var best: u16 = 0
    for k in 0..batch_size {
      invariant every done in 0..k { counts[done] <= best }

      best = max(best, counts[k])
    }

    if 2 * Int(patches.sizes[tried + batch_size - 1]) <= max(most, Int(best)) { break }
    (most, tried) = (max(most, Int(best)), tried + batch_size)
  }

  while tried < patches.count and 2 * Int(patches.sizes[tried]) > most {
    most = max(most, patches.squares[tried].within(gaps).count())
    tried += 1
  }

  (most, tried)
}

// Counts the gaps that each of four patches holds, in 16 bits each.
inline fn count_four<n>(boards: [Board<n>], first: Size, gaps: Board<n>) -> u64 {
  require first + 4 <= boards.size
  claim every at in 0..4 {
    u16.wrap(result >> (16 * at)) == count_held(boards[first + at], gaps)
  }

  // Each lane has the counts for one word. None is over 510, so none wraps.
  var packed = [u64(0); 2 * n], total: u64 = 0
  for at in 0..4 {
    invariant every k in 0..2 * n { packed[k] == packing(boards[first..], gaps, at, k, k + 1) }

    held = boards[first + at].within(gaps)
    for k in 0..2 * n {
      packed[k] = with_count(packed[k], at, held.words[k].count_ones())
    }
  }

  for k in 0..2 * n {
    invariant total == packing(boards[first..], gaps, 4, 0, k)

    total +%= packed[k]
  }

  proof counts_unpack(boards[first..], gaps, total)
  total
}

inline fn with_count(packed: u64, at: Int, count: Int) -> u64 {
  claim if 0 <= at < 4 and count <= 64 and packed < 1 << (16 * at) {
    result == packed + (count << (16 * at))
  }

  packed | (u64(count) <<% (16 * at))
}

// The patch holds the gaps and is large enough, and the index says so.
pub spec fn is_cover<n>(patches: Patches<n>, id: Int, gaps: Board<n>, min_size: Int) -> Bool {
  opaque

  claim if result { 0 <= id < patches.sizes.size }

  size = max(min_size, max(gaps.half(0).members().size, gaps.half(1).members().size))
  0 <= id < min(patches.end_for(size), min(patches.squares.size, patches.sizes.size))
    and patches.squares[id].includes(gaps)
    and (every earlier in 0..id + 1 { patches.sizes[earlier] >= size })
    and (every word in 0..2 * n + 1 { patches.is_in_row(rows_per_word * word, id) })
    and every square: Int {
      if gaps.holds(square) { patches.is_in_row(row_for(square), id) }
    }
}

// A number is among the first few of a list.
pub spec fn is_among(numbers: [u16], count: Int, wanted: Int) -> Bool {
  any at in 0..min(count, numbers.size) { numbers[at] == wanted }
}
