// These show that the functions with the proofs get as far as a whole route.

import ../helpers { byte_scheme, collector_of, numbers_in }

// The stamp of a packet that was sent after this many others, by a sensor with 8-bit numbers.
fn stamp_at(time: u64) -> Stamp { Stamp { lap: Int(time / 256), number: time % 256 } }

fn sent_at(time: u64, identities: [u64]) -> Sent {
  Sent { lap: stamp_at(time).lap, packet: send(byte_scheme, identities, stamp_at(time).number) }
}

test "a new route is learned among stragglers" {
  numbers = numbers_in(60, 99) + numbers_in(111, 113) + numbers_in(80, 149)
  stamps = numbers.map(number => Stamp { number })
  showing = Stamp { number: 110 }
  route = watch_with_stragglers(collector_of([10, 20]), [10, 20], [7, 8, 9], 100, showing, stamps)
  expect route?.identities() == [7, 8, 9]
}

test "a new route is learned among stragglers from before a wrap" {
  stamps = (numbers_in(230, 255) + numbers_in(257, 699)).map(time => stamp_at(time))
  collector = collector_of([10, 20], 8)
  route = watch_with_stragglers(collector, [10, 20], [7, 8, 9], 256, stamp_at(256), stamps)
  expect route?.identities() == [7, 8, 9]
}

test "only the stragglers are late, through several laps" {
  times = numbers_in(101, 999) + numbers_in(1001, 1001) + numbers_in(995, 1499)
  arrivals = times.map(time => sent_at(time, if time <= 1000 { [7] } else { [7, 8, 9] }))
  expect watch_late_packets(collector_of([10, 20], 8), sent_at(100, [7]), arrivals) == 7
}

test "copies of the packet that showed a change leave the new route in place" {
  var collector = collector_of([10, 20])
  watch_copies(edit collector, send(byte_scheme, [7, 8, 9], 100), 200)
  expect collector.observe(send(byte_scheme, [10, 20], 99)) == :late
}

test "only the first of several passes counts toward confirming" {
  packets = numbers_in(0, 99).map(number => send(byte_scheme, [], number))
  agreement = watch_status(byte_scheme, packets + packets + packets, 64)
  expect agreement == Agreement { status: :complete, unrepeated: 99, rising: 99 }
}

test "only the first lap is sure to count toward confirming" {
  times = numbers_in(41, 44) + numbers_in(39, 39) + numbers_in(150, 599)
  progress =
    watch_first_lap(byte_scheme, 8, 64, sent_at(40, []), times.map(time => sent_at(time, [])))
  expect progress == Progress { status: :confirmed, rising: 4 + (39 + 256 - 150) }
}
