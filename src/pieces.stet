// Lemmas for showing that a piece of text is somewhere in a longer one.

pub proof fn joined_has_both(first: [u8], second: [u8]) {
  claim (first + second).contains(first) and (first + second).contains(second)
  claim every piece: List<u8> {
    if first.contains(piece) or second.contains(piece) { (first + second).contains(piece) }
  }
}

pub proof fn piece_of_a_piece(text: [u8], middle: [u8], piece: [u8]) {
  claim if text.contains(middle) and middle.contains(piece) { text.contains(piece) }
}

pub proof fn join_has_each(pieces: [Text], separator: Str) {
  decreases pieces.size
  claim every piece in pieces { pieces.join(separator).contains(piece) }

  if pieces.size > 1 {
    rest = pieces[..pieces.size - 1]
    join_has_each(rest, separator)
    joined_has_both(rest.join(separator) + separator, pieces[pieces.size - 1])
  }
}
