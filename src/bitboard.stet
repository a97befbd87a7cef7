// Sets of numbered squares, with a bit for each.
//
// The search is generic in its bitboard, so that a puzzle of ordinary size runs on a few words that
// stay in registers, and a larger one still runs. Boards that meet must have the same size.

pub trait Bitboard: Copy + Owned + Equal {
  // Returns an empty board with room for at least this many squares.
  with_room(squares: Size) -> Self uses nothing
  word_count(self) -> Size uses nothing
  word(self, at: Int) -> u64 uses nothing
  set_word(edit self, at: Int, bits: u64) uses nothing
}

pub type Fixed<n> { words: [u64; n] }

pub Fixed<n> is Bitboard {
  inline fn with_room(squares: Size) -> Self {
    if squares > 64 * n { panic("the board is too small") }
    Fixed { words: [u64(0); n] }
  }

  inline fn word_count(self) -> Size { n }
  inline fn word(self, at: Int) -> u64 { @words[at] }
  inline fn set_word(edit self, at: Int, bits: u64) { @words[at] = bits }
}

// A board of any size, on the heap.
pub type Long { words: List<u64> }

pub Long is Bitboard {
  fn with_room(squares: Size) -> Self { Long { words: List.filled(squares.ceil_div(64), u64(0)) } }
  inline fn word_count(self) -> Size { @words.size }
  inline fn word(self, at: Int) -> u64 { @words[at] }
  inline fn set_word(edit self, at: Int, bits: u64) { @words[at] = bits }
}

pub inline fn Bitboard.has(self, square: Int) -> Bool { @word(square >> 6) & bit(square) != 0 }

pub inline fn Bitboard.add(edit self, square: Int) {
  @set_word(square >> 6, @word(square >> 6) | bit(square))
}

pub inline fn Bitboard.remove(edit self, square: Int) {
  @set_word(square >> 6, @word(square >> 6) & ~bit(square))
}

pub inline fn Bitboard.add_all(edit self, other: Self) {
  for at in 0..@word_count() { @set_word(at, @word(at) | other.word(at)) }
}

pub inline fn Bitboard.remove_all(edit self, other: Self) {
  for at in 0..@word_count() { @set_word(at, @word(at) & ~other.word(at)) }
}

pub inline fn Bitboard.keep_only(edit self, other: Self) {
  for at in 0..@word_count() { @set_word(at, @word(at) & other.word(at)) }
}

pub inline fn Bitboard.within(take self, other: Self) -> Self {
  @keep_only(other)
  self
}

pub inline fn Bitboard.without(take self, other: Self) -> Self {
  @remove_all(other)
  self
}

pub inline fn Bitboard.is_empty(self) -> Bool { not @meets(self) }

pub inline fn Bitboard.meets(self, other: Self) -> Bool {
  var shared: u64 = 0
  for at in 0..@word_count() { shared |= @word(at) & other.word(at) }
  shared != 0
}

pub inline fn Bitboard.has_all(self, other: Self) -> Bool {
  var missing: u64 = 0
  for at in 0..@word_count() { missing |= other.word(at) & ~@word(at) }
  missing == 0
}

pub inline fn Bitboard.count(self) -> Int { @count_within(self) }

pub inline fn Bitboard.count_within(self, other: Self) -> Int {
  var total = 0
  for at in 0..@word_count() { total += (@word(at) & other.word(at)).count_ones() }
  total
}

pub inline fn Bitboard.lowest(self) -> Int? { @first_where(_ => true) }

pub inline fn Bitboard.highest(self) -> Int? {
  for at in reverse 0..@word_count() {
    if @word(at) != 0 { return 64 * at + 63 - @word(at).leading_zeros() }
  }

  none
}

// Returns the square that has n others below it.
pub inline fn Bitboard.nth(self, n: Int) -> Int {
  var to_skip = n
  for at in 0..@word_count() {
    var bits = @word(at)
    if to_skip < bits.count_ones() {
      for _ in 0..to_skip { bits &= bits - 1 }
      return 64 * at + bits.trailing_zeros()
    }

    to_skip -= bits.count_ones()
  }

  panic("the board has too few squares")
}

// Tries the squares from the lowest up.
pub inline fn Bitboard.first_where(self, is_wanted: fn(Int) -> Bool) -> Int? {
  for at in 0..@word_count() {
    var bits = @word(at)
    while bits != 0 {
      square = 64 * at + bits.trailing_zeros()
      if is_wanted(square) { return square }
      bits &= bits - 1
    }
  }

  none
}

pub inline fn Bitboard.each_square(self, visit: fn(Int)) {
  _ = @first_where(square => {
    visit(square)
    false
  })
}

pub fn Bitboard.list(self) -> List<Int> {
  var squares = List<Int>()
  @each_square(square => squares.push(square))
  squares
}

inline fn bit(square: Int) -> u64 { u64(1) << (square & 63) }
