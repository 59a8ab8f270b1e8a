import ./helpers { byte_scheme, random_route, route_l, send }

// These fields were worked out by a separate implementation, in Python.
test "the wire format stays the same" {
  scheme = Scheme { field_bits: 6, identity_bits: 16, key: 7 }
  identities = List.filled_by(70, hop => u64(1000 + 911 * hop))
  fields = List.filled_by(18, number => send(scheme, identities, u64(number)).field)
  expect fields == [61, 15, 44, 39, 1, 4, 1, 51, 22, 3, 1, 55, 37, 13, 44, 46, 52, 8]
  expect send(scheme, identities, u64.max_value()).field == 40
}

test "the wire format holds to the end of the longest route" {
  fields = List.filled_by(12, number => send(byte_scheme, route_l, u64(number)).field)
  expect fields == [3, 236, 140, 1, 3, 1, 1, 100, 44, 1, 60, 1]
}

// These came from Python too.
test "the wire format holds when everything has 64 bits" {
  scheme = Scheme { field_bits: 64, identity_bits: 64, key: u64.max_value() }
  identities = List.filled_by(255, hop => u64(hop + 1) *% 0xfedc_ba98_7654_3211)
  fields = List.filled_by(4, back => send(scheme, identities, u64.max_value() - u64(back)).field)
  expect fields
    == [0xa004_6272_6383_273c, 0xe6f8_091a_2b3c_4e67, 0x96af_1eef_0199_8846, 0x72ea_61d9_50c8_403c]
}

test "the field never grows" (scheme: Scheme, hop_count: u8, seed: Int, number: u64) {
  packet = send(scheme, random_route(scheme, hop_count, seed), number)
  expect packet.field.bit_width() <= scheme.field_bits
  expect packet.number == number and packet.hop_count == hop_count
}

test "an identity that doesn't fit is refused, and not cut short" {
  expect Relay.new(byte_scheme, 0xffff).identity == 0xffff
  expect Relay.new(byte_scheme, 0x1_0000) fails :identity_too_wide
}

test "a packet with too wide a field or too many hops isn't forwarded" {
  relay = Relay.new(byte_scheme, 5)
  expect relay.forward(Packet { number: 1, hop_count: 254, field: 255 }).hop_count == 255
  expect relay.forward(Packet { number: 1, field: 256 }) fails :field_too_wide
  expect relay.forward(Packet { number: 1, hop_count: 255 }) fails :too_many_hops
}

test "each refusal says which limit it's about" {
  expect "{RelayError.identity_too_wide}".contains("identity_bits")
  expect "{RelayError.field_too_wide}".contains("field_bits")
  expect "{RelayError.too_many_hops}".contains("255 relays")
}
