// Sets of numbered squares, with a bit for each.
//
// The search is generic in its bitboard, so that a puzzle of ordinary size runs on a few words that
// stay in registers, and a larger one still runs. Boards that meet must have the same size.
import ./counting { is_distinct }

pub trait Bitboard: Copy + Owned + Equal {
  // Returns an empty board with room for at least this many squares.
  with_room(squares: Size) -> Self uses nothing
  word_count(self) -> Size uses nothing
  word(self, at: Int) -> u64 uses nothing
  set_word(edit self, at: Int, bits: u64) uses nothing
}

pub type Fixed<n> { words: [u64; n] }

pub Fixed<n> is Bitboard {
  inline fn with_room(squares: Size) -> Self {
    if squares > 64 * n { panic("the board is too small") }
    Fixed { words: [u64(0); n] }
  }

  inline fn word_count(self) -> Size { n }
  inline fn word(self, at: Int) -> u64 { @words[at] }
  inline fn set_word(edit self, at: Int, bits: u64) { @words[at] = bits }
}

// A board of any size, on the heap.
pub type Long { words: List<u64> }

pub Long is Bitboard {
  fn with_room(squares: Size) -> Self { Long { words: List.filled(squares.ceil_div(64), u64(0)) } }
  inline fn word_count(self) -> Size { @words.size }
  inline fn word(self, at: Int) -> u64 { @words[at] }
  inline fn set_word(edit self, at: Int, bits: u64) { @words[at] = bits }
}

// The same as `has`, for claims. It's false of a square that there's no room for.
pub spec fn Bitboard.holds(self, square: Int) -> Bool {
  opaque

  claim if result { 0 <= square < 1 << 62 }

  0 <= square < 64 * @word_count() and has_bit(@word(square / 64), square % 64)
}

pub spec fn Bitboard.includes(self, other: Self) -> Bool {
  every square: Int {
    if other.holds(square) { @holds(square) }
  }
}

// The squares that are on both boards.
pub spec fn Bitboard.shared_with(self, other: Self) -> [Int] {
  opaque

  claim is_distinct(result)
  claim every square in result { @holds(square) and other.holds(square) }
  claim every square: Int {
    if @holds(square) and other.holds(square) { result.has(square) }
  }

  range_list(0, 64 * @word_count()).filter(square => @holds(square) and other.holds(square))
}

pub inline fn Bitboard.has(self, square: Int) -> Bool {
  claim result == @holds(square)

  @word(square >> 6) & bit(square) != 0
}

pub inline fn Bitboard.add(edit self, added: Int) {
  claim every square: Int {
    @holds(square) == ((old self).holds(square) or square == added)
  }

  @set_word(added >> 6, @word(added >> 6) | bit(added))
}

pub inline fn Bitboard.remove(edit self, removed: Int) {
  claim every square: Int {
    @holds(square) == ((old self).holds(square) and square != removed)
  }

  @set_word(removed >> 6, @word(removed >> 6) & ~bit(removed))
}

pub inline fn Bitboard.add_all(edit self, other: Self) {
  require @word_count() == other.word_count()
  claim every square: Int {
    @holds(square) == ((old self).holds(square) or other.holds(square))
  }

  for at in 0..@word_count() { @set_word(at, @word(at) | other.word(at)) }
}

pub inline fn Bitboard.remove_all(edit self, other: Self) {
  require @word_count() == other.word_count()
  claim every square: Int {
    @holds(square) == ((old self).holds(square) and not other.holds(square))
  }

  for at in 0..@word_count() { @set_word(at, @word(at) & ~other.word(at)) }
}

pub inline fn Bitboard.keep_only(edit self, other: Self) {
  require @word_count() == other.word_count()
  claim every square: Int {
    @holds(square) == ((old self).holds(square) and other.holds(square))
  }

  for at in 0..@word_count() { @set_word(at, @word(at) & other.word(at)) }
}

pub inline fn Bitboard.within(take self, other: Self) -> Self {
  claim every square: Int {
    result.holds(square) == ((old self).holds(square) and other.holds(square))
  }

  @keep_only(other)
  self
}

pub inline fn Bitboard.without(take self, other: Self) -> Self {
  claim every square: Int {
    result.holds(square) == ((old self).holds(square) and not other.holds(square))
  }

  @remove_all(other)
  self
}

pub inline fn Bitboard.is_empty(self) -> Bool {
  claim result == every square: Int { not @holds(square) }

  not @meets(self)
}

pub inline fn Bitboard.meets(self, other: Self) -> Bool {
  claim result == any square: Int { @holds(square) and other.holds(square) }

  var shared: u64 = 0
  for at in 0..@word_count() {
    invariant (shared != 0) == any square in 0..64 * at { @holds(square) and other.holds(square) }

    both = @word(at) & other.word(at)
    prove every square in 64 * at..64 * at + 64 {
      has_bit(both, square - 64 * at) == (@holds(square) and other.holds(square))
    }

    shared |= both
  }

  shared != 0
}

pub inline fn Bitboard.has_all(self, other: Self) -> Bool {
  claim result or any square: Int { other.holds(square) and not @holds(square) }

  var missing: u64 = 0
  for at in 0..@word_count() {
    lacked = other.word(at) & ~@word(at)
    missing |= lacked
  }

  missing == 0
}

pub inline fn Bitboard.count(self) -> Int { @count_within(self) }

pub inline fn Bitboard.count_within(self, other: Self) -> Int {
  claim result == @shared_with(other).size

  var total = 0
  for at in 0..@word_count() {
    invariant total
      == range_list(0, 64 * at).count(square => @holds(square) and other.holds(square))

    both = @word(at) & other.word(at)
    proof ones_are_counted(both, 64 * at)
    prove every square in 64 * at..64 * at + 64 {
      has_bit(both, square - 64 * at) == (@holds(square) and other.holds(square))
    }

    prove both.count_ones()
      == range_list(64 * at, 64 * at + 64).count(square => @holds(square) and other.holds(square))
    total += both.count_ones()
  }

  total
}

pub inline fn Bitboard.lowest(self) -> Int? {
  claim if result is some(lowest) { @holds(lowest) }
  claim every square: Int {
    if @holds(square) { result is some(lowest) and lowest <= square }
  }

  for at in 0..@word_count() {
    var bits = @word(at)
    if bits != 0 { return 64 * at + pop_bit(edit bits) }
  }

  none
}

pub inline fn Bitboard.highest(self) -> Int? {
  claim if result is some(highest) { @holds(highest) }

  for at in reverse 0..@word_count() {
    if @word(at) != 0 { return 64 * at + 63 - @word(at).leading_zeros() }
  }

  none
}

// Returns the square that has n others below it.
pub inline fn Bitboard.nth(self, n: Int) -> Int {
  var to_skip = n
  for at in 0..@word_count() {
    var bits = @word(at)
    if to_skip < bits.count_ones() {
      for _ in 0..to_skip { bits &= bits - 1 }
      return 64 * at + bits.trailing_zeros()
    }

    to_skip -= bits.count_ones()
  }

  panic("the board has too few squares")
}

// Tries the squares from the lowest up.
pub inline fn Bitboard.first_where(self, is_wanted: fn(Int) -> Bool) -> Int? {
  claim if result is some(square) { @holds(square) }

  for at in 0..@word_count() {
    var bits = @word(at)
    while bits != 0 {
      invariant every left in 0..64 {
        if has_bit(bits, left) { @holds(64 * at + left) }
      }

      square = 64 * at + pop_bit(edit bits)
      if is_wanted(square) { return square }
    }
  }

  none
}

pub inline fn Bitboard.each_square(self, visit: fn(Int)) {
  _ = @first_where(square => {
    visit(square)
    false
  })
}

// Goes through a board's squares from the lowest up. Unlike with `each_square`, a proof can tell
// which are left.
pub type Squares<B> { board: read B, next_word: Int, bits: u64 }

pub inline fn Bitboard.squares(self) -> Squares<Self> {
  claim every square: Int { result.has_left(square) == @holds(square) }

  Squares { board: self, next_word: 0, bits: 0 }
}

pub spec fn Squares.has_left<B: Bitboard>(self, square: Int) -> Bool {
  opaque

  at = square - 64 * (@next_word - 1)
  if at < 64 { at >= 0 and has_bit(@bits, at) } else { @board.holds(square) }
}

pub Squares<B: Bitboard> is Iterator {
  inline fn next(edit self) -> Int? {
    claim every square: Int {
      (old self).has_left(square)
        == (result is some(next) and (square == next or @has_left(square)))
    }

    claim if result is some(next) { (old self).has_left(next) }
    claim result is not none or every square: Int { not @has_left(square) }

    while @bits == 0 {
      invariant every square: Int { @has_left(square) == (old self).has_left(square) }

      if @next_word >= @board.word_count() { return none }
      @bits = @board.word(@next_word)
      @next_word += 1
    }

    64 * (@next_word - 1) + pop_bit(edit @bits)
  }
}

pub fn Bitboard.list(self) -> List<Int> {
  var squares = List<Int>()
  @each_square(square => squares.push(square))
  squares
}

inline fn bit(square: Int) -> u64 { u64(1) << (square & 63) }

// Clears a word's lowest bit, and returns where it was.
pub inline fn pop_bit(edit word: u64) -> Int {
  require word != 0
  claim 0 <= result < 64 and has_bit(old word, result)
  claim every at in 0..64 {
    has_bit(word, at) == (has_bit(old word, at) and at != result)
  }

  claim every at in 0..64 {
    if has_bit(old word, at) { at >= result }
  }

  at = word.trailing_zeros()
  word &= word - 1
  at
}

pub proof fn ones_are_counted(word: u64, start: Int) {
  claim word.count_ones() == range_list(start, start + 64).count(at => has_bit(word, at - start))

  low_ones_are_counted(word, start, 64)
}

proof fn low_ones_are_counted(word: u64, start: Int, width: Int) {
  require 0 <= width <= 64
  decreases width
  claim low_bits(word, width).count_ones()
    == range_list(start, start + width).count(at => has_bit(word, at - start))

  if width == 0 { return }
  low_ones_are_counted(word, start, width - 1)
  one_more_bit(word, width - 1)
}

proof fn one_more_bit(word: u64, at: Int) {
  require 0 <= at < 64
  claim low_bits(word, at + 1).count_ones()
    == low_bits(word, at).count_ones() + Int(has_bit(word, at))
}

spec fn low_bits(word: u64, width: Int) -> u64 {
  require 0 <= width <= 64

  if width == 64 { word } else { word & ((u64(1) <<% width) -% 1) }
}
