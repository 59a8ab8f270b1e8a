// When a sensor's packets were really sent, which no collector is told. The claims in
// watch_numbers.stet judge the collector by this, so it shares none of the collector's arithmetic.

import ../collector { Collector }
import ../counter { Counter }
import ../numbering { Numbering }
import ../relay { Packet }
import ../scheme { Bits }

// A packet's number, and how many times the counter had wrapped when it was sent.
pub data Stamp { lap: Size = 0, number: u64 }

pub data Sent { lap: Size = 0, packet: Packet }

internal fn Sent.stamp(self) -> Stamp { Stamp { lap: @lap, number: @packet.number } }

internal fn range_of(bits: Bits) -> i128 { i128(u64.max_value() >> (64 - bits)) + 1 }

// How many packets were sent before this one. Without a width there are no laps.
internal fn Stamp.time(self, bits: Bits?) -> i128 {
  if bits is some(width) { i128(@lap) * range_of(width) + @number } else { i128(@number) }
}

internal type Timeline {
  internal readonly bits: Bits?,
  limit: Size,
  internal readonly newest: Stamp,
  previous: u64,
  behind: Size = 0,
  internal readonly change: Stamp?,  // It's none before the first, and after a restart.
}

internal fn Timeline.from_first(collector: Collector, first: Stamp) -> Timeline {
  Timeline {
    bits: collector.numbering.counter.bits,
    limit: collector.numbering.max_out_of_order,
    newest: first,
    previous: first.number,
    change: none,
  }
}

internal fn Timeline.from_change(collector: Collector, showing: Stamp) -> Timeline {
  Timeline { ..Timeline.from_first(collector, showing), change: showing }
}

// Whether this packet is less than half of the range behind the newest, or at most half ahead.
internal fn Timeline.reaches(self, stamp: Stamp) -> Bool {
  width = @bits else return true
  half = range_of(width) / 2
  -half < stamp.time(@bits) - @newest.time(@bits) <= half
}

internal fn Timeline.is_before_change(self, stamp: Stamp) -> Bool {
  @change is some(change) and stamp.time(@bits) <= change.time(@bits)
}

internal fn Timeline.restarts_at(self, stamp: Stamp) -> Bool {
  stamp.time(@bits) <= @newest.time(@bits) and stamp.number != @previous and @behind >= @limit
}

internal fn Timeline.after(self, stamp: Stamp) -> Timeline {
  previous = stamp.number
  if stamp.time(@bits) > @newest.time(@bits) {
    Timeline { ..self, previous, newest: stamp, behind: 0 }
  } else if @restarts_at(stamp) {
    Timeline { ..self, previous, newest: stamp, behind: 0, change: none }
  } else {
    Timeline { ..self, previous, behind: @behind + Int(previous != @previous) }
  }
}

// Whether a collector's numbering stands where this does. It needs the last change only while a
// packet from before it is within reach.
internal spec fn Timeline.is_followed_by(self, numbering: Numbering) -> Bool {
  numbering.counter.bits == @bits
    and numbering.max_out_of_order == @limit
    and numbering.newest == @newest.number
    and numbering.previous == @previous
    and numbering.out_of_order == @behind
    and if @change is some(change) {
      change.time(@bits) <= @newest.time(@bits)
        and numbering.changed_at == if @reaches(change) { change.number } else { none }
    } else {
      numbering.changed_at is none
    }
}

// Numbers tell which of two packets came first, if they were sent close enough together.
proof fn numbers_show_order(counter: Counter, one: Stamp, other: Stamp) {
  require counter.has(one.number), counter.has(other.number)

  spec gap = one.time(counter.bits) - other.time(counter.bits)
  claim if counter.bits is some(width) and -range_of(width) < gap <= range_of(width) / 2 {
    counter.is_behind(one.number, other.number) == (-(range_of(width) / 2) < gap <= 0)
  }
}

// So a numbering that follows a timeline judges the next packet as that does, and still follows it.
internal proof fn stays_in_step(before: Timeline, stamp: Stamp, was: Numbering, now: Numbering) {
  require before.is_followed_by(was), before.reaches(stamp), was.counter.has(stamp.number)

  spec after = before.after(stamp)
  claim was.is_late(stamp.number) == after.is_before_change(stamp)
  claim was.is_behind(stamp.number) == (stamp.time(before.bits) <= before.newest.time(before.bits))
  claim if before.bits is not none {
    gap = stamp.time(before.bits) - before.newest.time(before.bits)
    if gap > 0 {
      was.counter.steps(before.newest.number, stamp.number) == gap
    } else {
      was.counter.steps(stamp.number, before.newest.number) == -gap
    }
  }

  claim if now.follows(was, stamp.number) { after.is_followed_by(now) }

  numbers_show_order(was.counter, stamp, before.newest)
  if before.change is some(change) and before.reaches(change) {
    numbers_show_order(was.counter, stamp, change)
  }
}
