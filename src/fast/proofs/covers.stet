part of covers

pub proof fn piece_is_a_cover<n>(
  grid: Grid<n>,
  patches: Patches<n>,
  answer: Answer,
  piece: Int,
  gaps: Board<n>,
  min_size: Int,
) {
  require patches.is_for(grid, answer),
    0 <= piece < answer.tiles.size,
    min_size <= answer.puzzle.min_size
  require every gap: Int {
    if gaps.holds(gap) { grid.owner(answer, gap) == piece }
  }

  claim is_cover(patches, patches.patch_for(grid, answer, piece), gaps, min_size)

  piece_has_half(grid, answer, gaps.half(0), 0, piece)
  piece_has_half(grid, answer, gaps.half(1), 1, piece)
}

// It's a gap's row, or one that's full.
spec fn is_a_row_for<n>(gaps: Board<n>, row: Int) -> Bool {
  opaque

  (any word in 0..2 * n + 1 { row == rows_per_word * word })
    or any gap: Int { gaps.holds(gap) and row == row_for(gap) }
}

proof fn ends_have_rows<n>(gaps: Board<n>, word: Int, bits: u64) {
  require 0 <= word < 2 * n, bits & ~gaps.words[word] == 0
  claim is_a_row_for(gaps, rows_per_word * word + bits.trailing_zeros() + 1)
  claim is_a_row_for(gaps, rows_per_word * word + 64 - bits.leading_zeros())

  prove bits == 0 or gaps.holds(64 * word + bits.trailing_zeros())
  prove bits == 0 or gaps.holds(64 * word + 63 - bits.leading_zeros())
}

pub spec fn are_nonzero_words(groups: u64, row: Row) -> Bool {
  groups < 256 and every k in 0..row_words { has_bit(groups, k) == (row[k] != 0) }
}

spec fn row_has(row: Row, at: Int) -> Bool {
  opaque

  0 <= at < block_size and has_bit(row[at / 64], at % 64)
}

spec fn is_ahead(passed: Row, block: Int, id: Int) -> Bool {
  id >= block_size * (block + 1) or row_has(passed, id - block_size * block)
}

pub spec fn count_held<n>(patch: Board<n>, gaps: Board<n>) -> Int {
  patch.within(gaps).members().size
}

pub spec fn holds_no_more<n>(patches: Patches<n>, gaps: Board<n>, most: Int, end: Int) -> Bool {
  every id in 0..min(end, patches.squares.size) { count_held(patches.squares[id], gaps) <= most }
}

pub spec fn is_too_small<n>(patches: Patches<n>, id: Int, most: Int) -> Bool {
  if patches.sizes.get(id) is some(size) { 2 * size <= most } else { true }
}

spec fn count_words<n>(patch: Board<n>, gaps: Board<n>, from: Int, to: Int) -> Int {
  require 0 <= from <= to <= 2 * n
  decreases to
  claim 0 <= result <= 64 * (to - from)

  if from == to { return 0 }
  count_words(patch, gaps, from, to - 1) + patch.within(gaps).words[to - 1].count_ones()
}

// The first few patches' counts for some words, in 16 bits each.
spec fn packing<n>(boards: [Board<n>], gaps: Board<n>, count: Int, from: Int, to: Int) -> Int {
  require boards.size >= 4, 0 <= from <= to <= 2 * n

  (if count > 0 { count_words(boards[0], gaps, from, to) } else { 0 })
    + (if count > 1 { count_words(boards[1], gaps, from, to) << 16 } else { 0 })
    + (if count > 2 { count_words(boards[2], gaps, from, to) << 32 } else { 0 })
    + (if count > 3 { count_words(boards[3], gaps, from, to) << 48 } else { 0 })
}

proof fn words_are_summed<n>(patch: Board<n>, gaps: Board<n>, to: Int) {
  require 0 <= to <= 2 * n
  claim count_words(patch, gaps, 0, to)
    == patch.within(gaps).words[..to].sum(word => word.count_ones())

  if to > 0 { words_are_summed(patch, gaps, to - 1) }
}

proof fn counts_unpack<n>(boards: [Board<n>], gaps: Board<n>, total: u64) {
  require boards.size >= 4, total == packing(boards, gaps, 4, 0, 2 * n)
  claim every at in 0..4 { u16.wrap(total >> (16 * at)) == count_held(boards[at], gaps) } by {
    words_are_summed(boards[at], gaps, 2 * n)
    members_are_counted(boards[at].within(gaps).words)
  }
}
