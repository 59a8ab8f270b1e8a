part of survey

spec fn low_bits(word: u64, count: Int) -> u64 {
  if count <= 0 { 0 } else if count >= 64 { word } else { word & (u64.max_value() >> (64 - count)) }
}

proof fn one_more_piece(word: u64, done: Int, width: Bits) {
  require 0 <= done < 64

  spec piece = (word >> done) & (u64.max_value() >> (64 - width))
  claim low_bits(word, done) | (piece <<% done) == low_bits(word, done + width) by bits
}

proof fn enough_bits_are_all(word: u64, bits: Bits, count: Int) {
  about fits_in(word, bits), low_bits(word, count)
  claim if fits_in(word, bits) and count >= bits { low_bits(word, count) == word }
}

proof fn piece_fits_its_place(scheme: Scheme, piece: Piece, value: u64) {
  require piece < scheme.piece_count(), fits_mask(value, scheme.max_piece(piece))

  spec shift = piece * scheme.field_bits
  claim shift < scheme.identity_bits and value <= u64.max_value() >> shift
}
