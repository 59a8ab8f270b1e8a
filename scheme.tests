test "the hash gives SplitMix64's published outputs" {
  expect hash(0, 0) == 0xe220_a839_7b1d_cdaf
  expect hash(1_234_567, 0) == 6_457_827_717_110_365_317
  expect hash(1_234_567, 1) == 3_203_168_211_198_807_973
}

test "an identity is cut into pieces from its low end" {
  scheme = Scheme { field_bits: 8, identity_bits: 20 }
  expect scheme.piece_count() == 3
  expect [0, 1, 2].map(piece => scheme.piece_of(0xa_bcde, piece)) == [0xde, 0xbc, 0xa]
}

test "a round carries each piece once" (scheme: Scheme, round: u32) {
  count = scheme.piece_count()
  pieces = List.filled_by(count, at => Int(scheme.plan(u64(Int(round) * count + at)).piece))
  expect pieces.sorted() == List.filled_by(count, at => Int(at))
}

test "every piece gets through when only every fourth packet does" {
  scheme = Scheme { field_bits: 4, identity_bits: 16 }
  expect Set.of(List.filled_by(40, round => scheme.plan(u64(4 * round)).piece)).size == 4
}

test "each hop is about equally likely to be the last that overwrites" {
  var wins = [0; 10]
  for seed in 0..5000 {
    plan = Plan { mode: :overwrite, piece: 0, seed: u64(seed) }
    var last: u8 = 9
    while not plan.acts_at(last) { last -= 1 }
    wins[last] += 1
  }

  // The mean is 500, and 85 is four standard deviations.
  expect wins.all(count => (count - 500).abs() < 85)
}

test "the replay agrees with asking each relay in turn" (plan: Plan, hop_count: u8) {
  var in_field = List<u8>()
  for hop in 0..hop_count {
    if not plan.acts_at(hop) { continue }
    if plan.mode is :overwrite { in_field.clear() }
    in_field.push(hop)
  }

  expect plan.contributors(hop_count).list() == in_field
}
