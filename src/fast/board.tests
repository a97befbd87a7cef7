test "nth counts up through the squares" (words: [u64; 4], thinning: [u64; 4]) {
  board = Board<2> { words }.without(Board<2> { words: thinning })
  var squares = List<Int>()
  board.each_square(square => squares.push(square))
  expect squares == List.filled_by(256, square => square).filter(square => board.has(square))
  expect List.filled_by(board.count(), at => board.nth(at)) == squares
  var lowest = List<Int>()
  board.half(0).lowest().each_square(square => lowest.push(square))
  expect lowest.size <= 1 and lowest.first() == squares.first_where(square => square < 128)
}
