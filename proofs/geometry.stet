// Lemmas about counting a rectangle's squares.

part of geometry

proof fn count_all(rect: Rect, to: Int) {
  require rect.west <= to
  claim range_list(rect.west, to).sum(_ => range_list(rect.south, rect.north).count(_ => true))
    == (to - rect.west) * (rect.north - rect.south)
  decreases to - rect.west

  if rect.west < to { count_all(rect, to - 1) }
}

pub proof fn a_piece_is_smaller(whole: Rect, piece: Rect) {
  require whole.contains(piece)
  claim piece == whole or piece.area() < whole.area()
}
