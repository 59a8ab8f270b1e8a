test "it behaves like a Set" (toggled: List<u8>, probe: u8) {
  var hops = HopSet {}, model = Set<u8>()
  for hop in toggled {
    hops.toggle(HopSet.only(hop))
    if model.has(hop) { _ = model.swap_remove(hop) } else { model.add(hop) }
  }

  expect hops.list() == model.keys().sorted()
  expect hops.first() == model.keys().min()
  expect hops.has(probe) == model.has(probe)
}

test "each hop has a bit of its own" {
  for hop in 0..256 {
    hops = HopSet.only(u8(hop))
    expect hops.has(u8(hop)) and hops.list() == [u8(hop)]
  }
}
