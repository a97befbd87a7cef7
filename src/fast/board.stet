// Sets of squares for the fast search, with n words for each silhouette.
//
// Unlike a plain bitboard, each silhouette starts on a word of its own, so that it can be counted
// or flooded by itself. An operation on a whole board is one vector instruction.

// Which silhouette: 0 for the first, and 1 for the second.
pub type Side = Int where 0 <= it <= 1

// The first silhouette's squares are numbered from 0, and the second's from 64 * n.
pub data Board<n> { words: [u64; 2 * n] }

// One silhouette's half of a board. Its squares are numbered from 0.
pub data Half<n> { words: [u64; n] }

pub inline fn Board.empty<n>() -> Board<n> { Board { words: [u64(0); 2 * n] } }

pub inline fn Board.of<n>(first: Half<n>, second: Half<n>) -> Board<n> {
  var words = [u64(0); 2 * n]
  for k in 0..n { (words[k], words[n + k]) = (first.words[k], second.words[k]) }
  Board { words }
}

pub inline fn Board.half<n>(self, side: Side) -> Half<n> {
  var words = [u64(0); n]
  for k in 0..n { words[k] = @words[n * side + k] }
  Half { words }
}

pub inline fn Board.has<n>(self, square: Int) -> Bool {
  (@words[square >> 6] >> (square & 63)) & 1 != 0
}

pub inline fn Board.add<n>(edit self, square: Int) {
  @words[square >> 6] |= u64(1) << (square & 63)
}

pub inline fn Board.plus<n>(self, other: Board<n>) -> Board<n> {
  var words = [u64(0); 2 * n]
  for k in 0..2 * n { words[k] = @words[k] | other.words[k] }
  Board { words }
}

pub inline fn Board.within<n>(self, other: Board<n>) -> Board<n> {
  var words = [u64(0); 2 * n]
  for k in 0..2 * n { words[k] = @words[k] & other.words[k] }
  Board { words }
}

pub inline fn Board.without<n>(self, other: Board<n>) -> Board<n> {
  var words = [u64(0); 2 * n]
  for k in 0..2 * n { words[k] = @words[k] & ~other.words[k] }
  Board { words }
}

// A mask of the empty words takes fewer instructions than an OR of them all, if there are over two.
pub inline fn Board.is_empty<n>(self) -> Bool {
  if n == 1 { return @words[0] | @words[1] == 0 }
  var empty: u64 = 0
  for k in 0..2 * n {
    empty |= if @words[k] == 0 { u64(1) << k } else { 0 }
  }

  empty == (u64(1) << (2 * n)) - 1
}

pub inline fn Board.meets<n>(self, other: Board<n>) -> Bool { not @within(other).is_empty() }
pub inline fn Board.has_all<n>(self, other: Board<n>) -> Bool { other.without(self).is_empty() }
pub inline fn Board.count<n>(self) -> Int { @half(0).count() + @half(1).count() }

// Returns the square that has `skip` others below it. There has to be one.
pub inline fn Board.nth<n>(self, skip: Int) -> Int { nth_of(@words, skip) }

// Visits the squares from the lowest up.
pub inline fn Board.each_square<n>(self, visit: fn(Int)) {
  @half(0).each_square(square => visit(square))
  @half(1).each_square(square => visit(64 * n + square))
}

pub inline fn Half.empty<n>() -> Half<n> { Half { words: [u64(0); n] } }

pub inline fn Half.plus<n>(self, other: Half<n>) -> Half<n> {
  var words = [u64(0); n]
  for k in 0..n { words[k] = @words[k] | other.words[k] }
  Half { words }
}

pub inline fn Half.within<n>(self, other: Half<n>) -> Half<n> {
  var words = [u64(0); n]
  for k in 0..n { words[k] = @words[k] & other.words[k] }
  Half { words }
}

pub inline fn Half.without<n>(self, other: Half<n>) -> Half<n> {
  var words = [u64(0); n]
  for k in 0..n { words[k] = @words[k] & ~other.words[k] }
  Half { words }
}

pub inline fn Half.is_empty<n>(self) -> Bool {
  var any_bits: u64 = 0
  for k in 0..n { any_bits |= @words[k] }
  any_bits == 0
}

pub inline fn Half.count<n>(self) -> Int {
  var total = 0
  for k in 0..n { total += @words[k].count_ones() }
  total
}

pub inline fn Half.nth<n>(self, skip: Int) -> Int { nth_of(@words, skip) }

// Keeps only the lowest square, if there is one.
pub inline fn Half.lowest<n>(self) -> Half<n> {
  var words = [u64(0); n], borrow: u64 = 1
  for k in 0..n {
    words[k] = @words[k] & ~(@words[k] -% borrow)
    borrow &= u64(Int(@words[k] == 0))
  }

  Half { words }
}

pub inline fn Half.each_square<n>(self, visit: fn(Int)) {
  for k in 0..n { each_bit(@words[k], bit => visit(64 * k + bit)) }
}

// Tries the squares from the lowest up.
pub inline fn Half.first_where<n>(self, is_wanted: fn(Int) -> Bool) -> Int? {
  for k in 0..n {
    var left = @words[k]
    while left != 0 {
      if is_wanted(64 * k + left.trailing_zeros()) { return 64 * k + left.trailing_zeros() }
      left &= left - 1
    }
  }

  none
}

pub inline fn each_bit(word: u64, visit: fn(Int)) {
  var left = word
  while left != 0 {
    visit(left.trailing_zeros())
    left &= left - 1
  }
}

// What's picked is random, so this and `nth_bit` do without branches, which couldn't be predicted.
inline fn nth_of<m>(words: [u64; m], skip: Int) -> Int {
  var word = 0, below = 0, total = 0
  for k in 0..m - 1 {
    total += words[k].count_ones()
    is_passed = -Int(total <= skip)
    (word, below) = (word - is_passed, below + (words[k].count_ones() & is_passed))
  }

  64 * word + nth_bit(words[word], skip - below)
}

// Returns the position of the bit that has `skip` others below it. There has to be one.
pub inline fn nth_bit(word: u64, skip: Int) -> Int {
  var at = 0, left = skip
  for width in [32, 16, 8] {
    count = ((word >> at) & ((u64(1) << width) - 1)).count_ones()
    is_passed = -Int(count <= left)
    (at, left) = (at + (width & is_passed), left - (count & is_passed))
  }

  at + Int(bits_in_byte[u8.wrap(word >> at)][left])
}

// For each byte, the positions of its bits.
const bits_in_byte: [[u8; 8]; 256] = list_bits()

fn list_bits() -> [[u8; 8]; 256] {
  var table = [[u8(0); 8]; 256]
  for byte in 0..256 {
    var count = 0
    each_bit(u64(byte), bit => {
      table[byte][count] = u8(bit)
      count += 1
    })
  }

  table
}
