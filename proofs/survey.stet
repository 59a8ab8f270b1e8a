part of survey

spec fn low_bits(word: u64, count: Int) -> u64 {
  if count <= 0 { 0 } else if count >= 64 { word } else { word & (u64.max_value() >> (64 - count)) }
}

proof fn one_more_piece(word: u64, done: Int, width: Bits) {
  require 0 <= done < 64

  spec piece = (word >> done) & (u64.max_value() >> (64 - width))
  claim low_bits(word, done) | (piece <<% done) == low_bits(word, done + width) by bits
}

proof fn enough_bits_are_all(word: u64, bits: Bits, count: Int) {
  about fits_in(word, bits), low_bits(word, count)
  claim if fits_in(word, bits) and count >= bits { low_bits(word, count) == word }
}

proof fn learning_while_open(survey: Survey) {
  claim (survey.status() is :learning) == any peeler in survey.peelers {
    any hop: u8 { peeler.is_open(hop) }
  }

  ranks_add_up(survey.peelers, survey.hop_count)
  prove every each in survey.peelers {
    (each.rank() < survey.hop_count) == any hop: u8 { each.is_open(hop) }
  } by {
    open_until_full(each)
  }
}

proof fn ranks_add_up(peelers: [Peeler], most: Int) {
  require every each in peelers { each.rank() <= most }

  spec total = peelers.sum(each => each.rank())
  claim total <= most * peelers.size
  claim (total < most * peelers.size) == any each in peelers { each.rank() < most }

  if peelers.size > 0 { ranks_add_up(peelers[..peelers.size - 1], most) }
}

// The pieces that fit each peeler can be put together into whole identities.
internal proof fn some_real_route_fits(survey: Survey) {
  claim any identities: [u64] { survey.fits(identities) }

  example_fits(survey, survey.peelers.size)
}

proof fn open_piece_leaves_hop_open(survey: Survey, piece: Piece, hop: u8) {
  require piece < survey.peelers.size
  claim if survey.peelers[piece].is_open(hop) { survey.leaves_open(hop) }

  if survey.peelers[piece].is_open(hop) {
    scheme = survey.scheme
    one = survey.example(survey.peelers.size)
    example_fits(survey, survey.peelers.size)

    pieces = scheme.pieces_of(one, piece)
    varied = survey.peelers[piece].varied(pieces, hop)
    varied_route_fits(survey.peelers[piece], pieces, hop)
    prove every at, value in varied { fits_mask(value, scheme.max_piece(piece)) } by {
      lowest_bit_can_flip(scheme, one[at], piece)
    }

    other = with_pieces(scheme, one, piece, varied)
    replacing_pieces(scheme, one, piece, varied)
    prove survey.fits(one) and survey.fits(other) and one[hop] != other[hop]
  }
}

// A route that fits the first `count` peelers.
spec fn Survey.example(self, count: Int) -> [u64] {
  if not 0 < count <= @peelers.size { return range_list(0, @hop_count).map(_ => u64(0)) }
  with_pieces(@scheme, @example(count - 1), count - 1, @peelers[count - 1].example())
}

proof fn example_fits(survey: Survey, count: Int) {
  require 0 <= count <= survey.peelers.size

  spec identities = survey.example(count)
  claim identities.size == survey.hop_count and survey.scheme.allows(identities)
  claim every piece in 0..count {
    survey.peelers[piece].fits(survey.scheme.pieces_of(identities, piece))
  }

  if count > 0 {
    last = count - 1
    example_fits(survey, last)
    some_route_fits(survey.peelers[last])
    replacing_pieces(survey.scheme, survey.example(last), last, survey.peelers[last].example())
  }
}

spec fn with_piece(scheme: Scheme, identity: u64, piece: Piece, value: u64) -> u64 {
  if piece >= scheme.piece_count() { return identity }
  replace_bits(identity, piece * scheme.field_bits, scheme.field_bits, value)
}

spec fn with_pieces(scheme: Scheme, identities: [u64], piece: Piece, values: [u64]) -> [u64] {
  range_list(0, min(identities.size, values.size))
    .map(hop => with_piece(scheme, identities[hop], piece, values[hop]))
}

proof fn replacing_pieces(scheme: Scheme, identities: [u64], piece: Piece, values: [u64]) {
  require piece < scheme.piece_count(), scheme.allows(identities), values.size == identities.size
  require every value in values { fits_mask(value, scheme.max_piece(piece)) }

  spec replaced = with_pieces(scheme, identities, piece, values)
  claim replaced.size == identities.size
  claim scheme.allows(replaced) by {
    prove every hop, identity in replaced { fits_in(identity, scheme.identity_bits) } by {
      replacing_piece(scheme, identities[hop], piece, values[hop], piece)
    }
  }

  claim every place in 0..scheme.piece_count() {
    scheme.pieces_of(replaced, place)
      == if place == piece { values } else { scheme.pieces_of(identities, place) }
  } by {
    prove every hop, identity in replaced {
      scheme.piece_of(identity, place)
        == if place == piece { values[hop] } else { scheme.piece_of(identities[hop], place) }
    } by {
      replacing_piece(scheme, identities[hop], piece, values[hop], place)
    }
  }
}

proof fn replacing_piece(scheme: Scheme, identity: u64, piece: Piece, value: u64, place: Piece) {
  require piece < scheme.piece_count(), place < scheme.piece_count()
  require fits_in(identity, scheme.identity_bits), fits_mask(value, scheme.max_piece(piece))

  spec replaced = with_piece(scheme, identity, piece, value)
  claim fits_in(replaced, scheme.identity_bits)
  claim scheme.piece_of(replaced, place)
    == if place == piece { value } else { scheme.piece_of(identity, place) }

  width = scheme.field_bits
  replacing_bits(identity, scheme.identity_bits, piece * width, width, value)
  if place != piece {
    other_bits_stay(identity, piece * width, width, value, place * width)
  }
}

type Shift = Int where 0 <= it < 64

spec fn ones(width: Bits) -> u64 { u64.max_value() >> (64 - width) }

spec fn bits_at(word: u64, at: Shift, width: Bits) -> u64 { (word >> at) & ones(width) }

spec fn replace_bits(word: u64, at: Shift, width: Bits, value: u64) -> u64 {
  select(ones(width) <<% at, value <<% at, word)
}

spec fn select(mask: u64, inside: u64, outside: u64) -> u64 { (inside & mask) | (outside & ~mask) }

proof fn replacing_bits(word: u64, size: Bits, at: Shift, width: Bits, value: u64) {
  require fits_in(word, size), fits_mask(value, bits_at(ones(size), at, width))
  claim fits_in(replace_bits(word, at, width, value), size)
  claim bits_at(replace_bits(word, at, width, value), at, width) == value

  size_is_mask(word, size)
  read_back(word, value, ones(size), at, ones(width))
  shifted_back(value, ones(size), at, ones(width))
  selecting(ones(width) <<% at, value <<% at, word, ones(size))
}

proof fn other_bits_stay(word: u64, at: Shift, width: Bits, value: u64, other: Shift) {
  require other + width <= at or at + width <= other

  spec replaced = replace_bits(word, at, width, value)
  claim bits_at(replaced, other, width) == bits_at(word, other, width)

  places_are_apart(at, other, width)
  selecting(ones(width) <<% at, value <<% at, word, ones(width) <<% other)
  masked_in_place(replaced, other, ones(width))
  masked_in_place(word, other, ones(width))
}

// Each of these has few enough shifts to be proved bit by bit.
proof fn size_is_mask(word: u64, size: Bits) {
  claim fits_in(word, size) == fits_mask(word, ones(size)) by bits
}

proof fn shifted_back(value: u64, whole: u64, at: Shift, mask: u64) {
  require fits_mask(value, (whole >> at) & mask)
  claim fits_mask(value <<% at, whole) by bits
}

proof fn read_back(word: u64, value: u64, whole: u64, at: Shift, mask: u64) {
  require fits_mask(value, (whole >> at) & mask)
  claim (select(mask <<% at, value <<% at, word) >> at) & mask == value by bits
}

proof fn selecting(mask: u64, inside: u64, outside: u64, other: u64) {
  spec selected = select(mask, inside, outside)
  claim if fits_mask(inside, other) and fits_mask(outside, other) { fits_mask(selected, other) }
  claim if mask & other == 0 { selected & other == outside & other }
}

proof fn places_are_apart(at: Shift, other: Shift, width: Bits) {
  require other + width <= at or at + width <= other
  claim (ones(width) <<% at) & (ones(width) <<% other) == 0 by bits
}

proof fn masked_in_place(word: u64, at: Shift, mask: u64) {
  claim (word >> at) & mask == (word & (mask <<% at)) >> at by bits
}

proof fn lowest_bit_can_flip(scheme: Scheme, identity: u64, piece: Piece) {
  require piece < scheme.piece_count(), fits_in(identity, scheme.identity_bits)
  claim fits_mask(scheme.piece_of(identity, piece), scheme.max_piece(piece))
  claim fits_mask(scheme.piece_of(identity, piece) ^ 1, scheme.max_piece(piece))

  prove piece * scheme.field_bits < scheme.identity_bits
}

proof fn piece_of_mix(scheme: Scheme, hops: HopSet, identities: [u64], piece: Piece) {
  require piece < scheme.piece_count()
  claim scheme.piece_of(xor_of(hops, identities), piece)
    == xor_of(hops, scheme.pieces_of(identities, piece))

  if identities.last() is some(last) {
    earlier = identities[..identities.size - 1]
    piece_of_mix(scheme, hops, earlier, piece)
    prove scheme.pieces_of(identities, piece)[..earlier.size] == scheme.pieces_of(earlier, piece)
    xor_by_bits(xor_of(hops, earlier), last, piece * scheme.field_bits, scheme.max_field())
  }
}

proof fn xor_by_bits(a: u64, b: u64, at: Shift, mask: u64) {
  claim ((a ^ b) >> at) & mask == ((a >> at) & mask) ^ ((b >> at) & mask) by bits
}

// Once every hop is known, those identities are a route that's still possible.
internal proof fn whole_route_fits(survey: Survey, identities: [u64]) {
  require every other: [u64] {
    if survey.fits(other) { other == identities }
  }

  claim survey.fits(identities)

  some_real_route_fits(survey)
}
