// Sets of squares for the fast search, with n words for each silhouette.
//
// Unlike a plain bitboard, each silhouette starts on a word of its own, so that it can be counted
// or flooded by itself. An operation on a whole board is one vector instruction.
import ../bitboard { ones_are_counted, pop_bit }
import ../counting { is_distinct }

// Which silhouette: 0 for the first, and 1 for the second.
pub type Side = Int where 0 <= it <= 1

// The first silhouette's squares are numbered from 0, and the second's from 64 * n.
pub data Board<n> { words: [u64; 2 * n] }

// One silhouette's half of a board. Its squares are numbered from 0.
pub data Half<n> { words: [u64; n] }

pub inline fn Board.empty<n>() -> Board<n> {
  claim every square: Int { not result.holds(square) }

  Board { words: [u64(0); 2 * n] }
}

pub inline fn Board.of<n>(first: Half<n>, second: Half<n>) -> Board<n> {
  claim every square: Int {
    result.holds(square) == (first.holds(square) or second.holds(square - 64 * n))
  }

  var words = [u64(0); 2 * n]
  for k in 0..n { (words[k], words[n + k]) = (first.words[k], second.words[k]) }
  Board { words }
}

pub inline fn Board.half<n>(self, side: Side) -> Half<n> {
  claim every k in 0..n { result.words[k] == @words[n * side + k] }
  claim every square: Int {
    result.holds(square) == (0 <= square < 64 * n and @holds(64 * n * side + square))
  }

  claim every square in 64 * n * side..64 * n * (side + 1) {
    @holds(square) == result.holds(square - 64 * n * side)
  }

  var words = [u64(0); n]
  for k in 0..n { words[k] = @words[n * side + k] }
  Half { words }
}

pub inline fn Board.has<n>(self, square: Int) -> Bool {
  claim result == @holds(square)

  (@words[square >> 6] >> (square & 63)) & 1 != 0
}

pub inline fn Board.add<n>(edit self, square: Int) {
  claim every other: Int {
    @holds(other) == ((old self).holds(other) or other == square)
  }

  @words[square >> 6] |= u64(1) << (square & 63)
}

pub inline fn Board.plus<n>(self, other: Board<n>) -> Board<n> {
  claim every square: Int {
    result.holds(square) == (@holds(square) or other.holds(square))
  }

  var words = [u64(0); 2 * n]
  for k in 0..2 * n { words[k] = @words[k] | other.words[k] }
  Board { words }
}

pub inline fn Board.within<n>(self, other: Board<n>) -> Board<n> {
  claim every square: Int {
    result.holds(square) == (@holds(square) and other.holds(square))
  }

  var words = [u64(0); 2 * n]
  for k in 0..2 * n { words[k] = @words[k] & other.words[k] }
  Board { words }
}

pub inline fn Board.without<n>(self, other: Board<n>) -> Board<n> {
  claim every square: Int {
    result.holds(square) == (@holds(square) and not other.holds(square))
  }

  var words = [u64(0); 2 * n]
  for k in 0..2 * n { words[k] = @words[k] & ~other.words[k] }
  Board { words }
}

// A mask of the empty words takes fewer instructions than an OR of them all, if there are over two.
pub inline fn Board.is_empty<n>(self) -> Bool {
  claim result == every square: Int { not @holds(square) }

  if n == 1 { return @words[0] | @words[1] == 0 }
  var empty: u64 = 0
  for k in 0..2 * n {
    empty |= if @words[k] == 0 { u64(1) << k } else { 0 }
  }

  empty == (u64(1) << (2 * n)) - 1
}

pub inline fn Board.meets<n>(self, other: Board<n>) -> Bool {
  claim result == any square: Int { @holds(square) and other.holds(square) }

  not @within(other).is_empty()
}

pub inline fn Board.has_all<n>(self, other: Board<n>) -> Bool {
  claim result == @includes(other)

  other.without(self).is_empty()
}

pub inline fn Board.count<n>(self) -> Int {
  claim result == @members().size by {
    members_are_counted(@words)
    members_are_counted(@half(0).words)
    members_are_counted(@half(1).words)
  }

  @half(0).count() + @half(1).count()
}

// Returns the square that has `skip` others below it. There has to be one.
pub inline fn Board.nth<n>(self, skip: Int) -> Int { nth_of(@words, skip) }

// Visits the squares from the lowest up.
pub inline fn Board.each_square<n>(self, visit: fn(Int)) {
  @half(0).each_square(square => visit(square))
  @half(1).each_square(square => visit(64 * n + square))
}

pub inline fn Half.empty<n>() -> Half<n> {
  claim every square: Int { not result.holds(square) }

  Half { words: [u64(0); n] }
}

pub inline fn Half.has<n>(self, square: Int) -> Bool {
  claim result == @holds(square)

  (@words[square >> 6] >> (square & 63)) & 1 != 0
}

pub inline fn Half.add<n>(edit self, square: Int) {
  claim every other: Int {
    @holds(other) == ((old self).holds(other) or other == square)
  }

  @words[square >> 6] |= u64(1) << (square & 63)
}

pub inline fn Half.plus<n>(self, other: Half<n>) -> Half<n> {
  claim every square: Int {
    result.holds(square) == (@holds(square) or other.holds(square))
  }

  var words = [u64(0); n]
  for k in 0..n { words[k] = @words[k] | other.words[k] }
  Half { words }
}

pub inline fn Half.within<n>(self, other: Half<n>) -> Half<n> {
  claim every square: Int {
    result.holds(square) == (@holds(square) and other.holds(square))
  }

  var words = [u64(0); n]
  for k in 0..n { words[k] = @words[k] & other.words[k] }
  Half { words }
}

pub inline fn Half.without<n>(self, other: Half<n>) -> Half<n> {
  claim every square: Int {
    result.holds(square) == (@holds(square) and not other.holds(square))
  }

  var words = [u64(0); n]
  for k in 0..n { words[k] = @words[k] & ~other.words[k] }
  Half { words }
}

pub inline fn Half.is_empty<n>(self) -> Bool {
  claim result == every square: Int { not @holds(square) }

  var any_bits: u64 = 0
  for k in 0..n { any_bits |= @words[k] }
  any_bits == 0
}

pub inline fn Half.count<n>(self) -> Int {
  claim result == @members().size by { members_are_counted(@words) }

  var total = 0
  for k in 0..n { total += @words[k].count_ones() }
  total
}

pub inline fn Half.nth<n>(self, skip: Int) -> Int { nth_of(@words, skip) }

// Keeps only the lowest square, if there is one.
pub inline fn Half.lowest<n>(self) -> Half<n> {
  claim @includes(result)
  claim if any square: Int { @holds(square) } {
    any square: Int { result.holds(square) }
  } by {
    only_zeros_are_empty(result.words)
  }

  var words = [u64(0); n], borrow: u64 = 1
  for k in 0..n {
    invariant (borrow == 1 and every j in 0..k { @words[j] == 0 })
      or any j in 0..k { words[j] != 0 }
    invariant every j in 0..n { words[j] & ~@words[j] == 0 }

    words[k] = @words[k] & ~(@words[k] -% borrow)
    borrow &= u64(Int(@words[k] == 0))
  }

  Half { words }
}

pub inline fn Half.each_square<n>(self, visit: fn(Int)) {
  for k in 0..n { each_bit(@words[k], bit => visit(64 * k + bit)) }
}

// Goes through some words' squares from the lowest up. Unlike with `each_square`, a proof can tell
// which are left.
pub type Squares { words: [u64], next_word: Size = 0, bits: u64 = 0 }

pub inline fn squares_in(words: [u64]) -> Squares {
  claim every square: Int { result.has_left(square) == is_set(words, square) }

  Squares { words }
}

pub Squares is Iterator {
  inline fn next(edit self) -> Int? {
    claim every square: Int {
      (old self).has_left(square) == (result == square or @has_left(square))
    }

    claim if result is some(next) { (old self).has_left(next) }
    claim every square: Int {
      if @has_left(square) { result is some(next) and next < square }
    }

    while @bits == 0 {
      @bits = try @words.get(@next_word)
      @next_word += 1
    }

    64 * (@next_word - 1) + pop_bit(edit @bits)
  }
}

// Tries the squares from the lowest up.
pub inline fn Half.first_where<n>(self, is_wanted: fn(Int) -> Bool) -> Int? {
  claim if result is some(square) { @holds(square) }

  for square in squares_in(@words) {
    invariant every left: Int {
      if _rest.has_left(left) { @holds(left) }
    }

    if is_wanted(square) { return square }
  }

  none
}

pub inline fn each_bit(word: u64, visit: fn(Int)) {
  var left = word
  while left != 0 {
    visit(left.trailing_zeros())
    left &= left - 1
  }
}

// What's picked is random, so this and `nth_bit` do without branches, which couldn't be predicted.
inline fn nth_of<m>(words: [u64; m], skip: Int) -> Int {
  var word = 0, below = 0, total = 0
  for k in 0..m - 1 {
    total += words[k].count_ones()
    is_passed = -Int(total <= skip)
    (word, below) = (word - is_passed, below + (words[k].count_ones() & is_passed))
  }

  64 * word + nth_bit(words[word], skip - below)
}

// Returns the position of the bit that has `skip` others below it. There has to be one.
pub inline fn nth_bit(word: u64, skip: Int) -> Int {
  var at = 0, left = skip
  for width in [32, 16, 8] {
    count = ((word >> at) & ((u64(1) << width) - 1)).count_ones()
    is_passed = -Int(count <= left)
    (at, left) = (at + (width & is_passed), left - (count & is_passed))
  }

  at + Int(bits_in_byte[u8.wrap(word >> at)][left])
}

// For each byte, the positions of its bits.
const bits_in_byte: [[u8; 8]; 256] = list_bits()

fn list_bits() -> [[u8; 8]; 256] {
  var table = [[u8(0); 8]; 256]
  for byte in 0..256 {
    var count = 0
    each_bit(u64(byte), bit => {
      table[byte][count] = u8(bit)
      count += 1
    })
  }

  table
}

// The rest is for claims.

pub spec fn Board.holds<n>(self, square: Int) -> Bool { is_set(@words, square) }
pub spec fn Half.holds<n>(self, square: Int) -> Bool { is_set(@words, square) }
pub spec fn Board.members<n>(self) -> [Int] { members_of(@words) }
pub spec fn Half.members<n>(self) -> [Int] { members_of(@words) }

pub spec fn Board.includes<n>(self, other: Board<n>) -> Bool {
  every square: Int {
    if other.holds(square) { @holds(square) }
  }
}

pub spec fn Half.includes<n>(self, other: Half<n>) -> Bool {
  every square: Int {
    if other.holds(square) { @holds(square) }
  }
}

pub spec fn is_set(words: [u64], square: Int) -> Bool {
  opaque

  claim if result { 0 <= square < 64 * words.size }

  0 <= square < 64 * words.size and has_bit(words[square / 64], square % 64)
}

pub spec fn Squares.has_left(self, square: Int) -> Bool {
  opaque

  bit = square - 64 * (@next_word - 1)
  if bit < 64 { has_bit(@bits, bit) } else { is_set(@words, square) }
}

spec fn members_of(words: [u64]) -> [Int] {
  opaque

  claim is_distinct(result)
  claim every square in result { is_set(words, square) }
  claim every square: Int {
    if is_set(words, square) { result.has(square) }
  }

  range_list(0, 64 * words.size).filter(square => is_set(words, square))
}

pub proof fn members_are_counted(words: [u64]) {
  claim members_of(words).size == words.sum(word => word.count_ones())

  first_members_are_counted(words, words.size)
}

proof fn first_members_are_counted(words: [u64], end: Int) {
  require 0 <= end <= words.size
  decreases end
  claim range_list(0, 64 * end).count(square => is_set(words, square))
    == words[..end].sum(word => word.count_ones())

  if end == 0 { return }
  start = 64 * (end - 1)
  first_members_are_counted(words, end - 1)
  ones_are_counted(words[end - 1], start)
  prove every square in start..start + 64 {
    has_bit(words[end - 1], square - start) == is_set(words, square)
  }

  prove words[end - 1].count_ones()
    == range_list(start, start + 64).count(square => is_set(words, square))
}

proof fn only_zeros_are_empty(words: [u64]) {
  require words.size <= 8
  claim (every word in words { word == 0 }) == every square: Int { not is_set(words, square) }
}
