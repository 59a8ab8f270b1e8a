import ./helpers { random_route, send }

type ShortLength = u8 where it <= 6

test "identities of any width are rebuilt" (scheme: Scheme, hop_count: ShortLength, seed: Int) {
  identities = random_route(scheme, hop_count, seed)
  var survey = Survey.new(scheme, hop_count)
  expect survey.route().unknown_hops().size == hop_count

  for number in 0..100 * scheme.piece_count() {
    clue = Clue.new(scheme, send(scheme, identities, u64(number)))
    expect survey.add(clue, counts: true) is not :contradicted(_)
  }

  expect survey.route().identities() == identities
}

test "a hop is unknown until all of its pieces are" {
  scheme = Scheme { field_bits: 8, identity_bits: 16 }
  clues = List.filled_by(20, number => Clue.new(scheme, send(scheme, [0x00ab], u64(number))))
  var survey = Survey.new(scheme, 1)
  for clue in clues.filter(clue => clue.piece == 0) { _ = survey.add(clue, counts: true) }
  expect survey.route().hops == [none]

  for clue in clues { _ = survey.add(clue, counts: true) }
  expect survey.route().hops == [0x00ab]
}
