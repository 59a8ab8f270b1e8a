import ./network { random_route, send }

const byte_scheme = Scheme { field_bits: 8, identity_bits: 16 }

// These fields were worked out by a separate implementation, in Python.
test "the wire format stays the same" {
  scheme = Scheme { field_bits: 6, identity_bits: 16, key: 7 }
  identities = List.filled_by(70, hop => u64(1000 + 911 * hop))
  fields = List.filled_by(18, number => send(scheme, identities, u64(number)).field)
  expect fields == [61, 15, 44, 39, 1, 4, 1, 51, 22, 3, 1, 55, 37, 13, 44, 46, 52, 8]
  expect send(scheme, identities, u64.max_value()).field == 40
}

test "the field never grows" (scheme: Scheme, hop_count: u8, seed: Int, number: u64) {
  packet = send(scheme, random_route(scheme, hop_count, seed), number)
  expect packet.field.bit_width() <= scheme.field_bits
  expect packet.number == number and packet.hop_count == hop_count
}

test "an identity that doesn't fit is refused, and not cut short" {
  expect Relay.new(byte_scheme, 0xffff).identity == 0xffff
  expect Relay.new(byte_scheme, 0x1_0000) fails :identity_too_wide
}

test "a packet with too wide a field or too many hops isn't forwarded" {
  relay = Relay.new(byte_scheme, 5)
  expect relay.forward(Packet { number: 1, hop_count: 254, field: 255 }).hop_count == 255
  expect relay.forward(Packet { number: 1, field: 256 }) fails :field_too_wide
  expect relay.forward(Packet { number: 1, hop_count: 255 }) fails :too_many_hops
}

test "each refusal says which limit it's about" {
  expect "{RelayError.identity_too_wide}".contains("identity_bits")
  expect "{RelayError.field_too_wide}".contains("field_bits")
  expect "{RelayError.too_many_hops}".contains("255 relays")
}
