test "a partial route names its gaps" {
  route = Route { hops: [17, none, 0, none], status: :learning }
  expect route.unknown_hops() == [1, 3] and route.identities() is none
  expect "{route}" == "17 > ? > 0 > ?"
}

test "a complete route lists its relays" {
  route = Route { hops: [17, 0], status: :complete }
  expect route.unknown_hops() == [] and route.identities() == [17, 0]
}

expect "{Route { hops: [], status: :complete }}" == "no relays"
