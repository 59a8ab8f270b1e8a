// Follows a sensor's packet numbers, to recognize packets that were sent before a change of route.

import ./counter { Counter }

// A packet is `late` if it was sent no later than the one that showed the last change.
internal type Arrival = in_time | late

internal type Numbering {
  internal readonly counter: Counter,
  internal readonly max_out_of_order: Size,
  internal readonly newest: u64? = none,
  internal readonly previous: u64? = none,   // A packet with this number again is a copy.
  internal readonly out_of_order: Size = 0,  // The packets since the newest, apart from copies.
  // The number that showed the last change, for as long as a packet can be late.
  internal readonly changed_at: u64? = none,
  // How many numbers are left, after the newest, before the route's first lap is over.
  internal readonly lap_left: u64 = 0,
}
  claim @lap_left <= @counter.max()
  claim if @newest is some(newest) { @counter.has(newest) }
  claim if @changed_at is some(changed_at) { @counter.has(changed_at) and @is_behind(changed_at) }
  claim if @previous is some(previous) { @is_behind(previous) }

// Whether this number is the newest or behind it.
internal fn Numbering.is_behind(self, number: u64) -> Bool {
  @newest is some(newest) and @counter.is_behind(number, newest)
}

fn Numbering.is_behind_change(self, number: u64) -> Bool {
  @changed_at is some(changed_at) and @counter.is_behind(number, changed_at)
}

// Whether this number is still to come on the route's first lap, so that it can't be a repeat.
internal fn Numbering.is_unused(self, number: u64) -> Bool {
  @newest is some(newest) and 0 < @counter.steps(newest, number) <= @lap_left
}

internal spec fn Numbering.restarts_at(self, number: u64) -> Bool {
  @is_behind(number) and @previous != number and @out_of_order + 1 > @max_out_of_order
}

internal spec fn Numbering.is_late(self, number: u64) -> Bool {
  @is_behind(number) and @is_behind_change(number) and not @restarts_at(number)
}

// Whether this is where `before` stands once a packet with this number has arrived.
internal spec fn Numbering.follows(self, before: Numbering, number: u64) -> Bool {
  keeps_change = before.changed_at is some(changed_at)
    and @is_behind(changed_at)
    and not before.restarts_at(number)
  @counter == before.counter
    and @max_out_of_order == before.max_out_of_order
    and @changed_at == (if keeps_change { before.changed_at } else { none })
    and @previous == number
    and @lap_left == before.lap_left_after(number)
    and if before.is_behind(number) and not before.restarts_at(number) {
      @newest == before.newest
        and @out_of_order == before.out_of_order + Int(before.previous != number)
    } else {
      @newest == number and @out_of_order == 0
    }
}

// What's left of the lap once this packet has arrived. After a restart, any number may be a repeat.
internal spec fn Numbering.lap_left_after(self, number: u64) -> Int {
  newest = @newest else return @counter.max()
  if not @is_behind(number) { return max(@lap_left - @counter.steps(newest, number), 0) }
  if @restarts_at(number) { return 0 }
  if @is_late(number) {
    @lap_left
  } else {
    min(@lap_left, @counter.max() - @counter.steps(number, newest))
  }
}

internal fn Numbering.new(counter: Counter, max_out_of_order: Size) -> Numbering {
  Numbering { counter, max_out_of_order }
}

// A new route's numbers are followed from the packet that showed it. Otherwise a run that began on
// the old route could end in a restart, which would forget the change.
internal fn Numbering.note_change(edit self, number: u64) {
  proved require @counter.has(number)

  @start_from(number)
  @changed_at = number
}

fn Numbering.start_from(edit self, number: u64) {
  proved require @counter.has(number)

  self = Numbering {
    ..Numbering.new(@counter, @max_out_of_order),
    newest: number,
    previous: number,
    lap_left: @counter.max(),
  }
}

internal fn Numbering.arrive(edit self, number: u64) -> Arrival {
  proved require @counter.has(number)
  claim (result is :late) == (old self).is_late(number)
  claim @follows(old self, number)

  newest = @newest else {
    @start_from(number)
    return :in_time
  }

  if not @is_behind(number) {
    @lap_left = @lap_left.saturating_sub(@counter.steps(newest, number))
    @newest = number
    @previous = number
    @out_of_order = 0

    // Half a lap on from a change, no packet can be from before it, and its number will come again.
    if @changed_at is some(changed_at) and not @counter.is_behind(changed_at, number) {
      @changed_at = none
    }

    return :in_time
  }

  // Radios retransmit, so a copy says nothing about the sensor's counter.
  if @previous != number {
    // A run this long means that the counter was reset, or wrapped with no width given. Without
    // this, the sensor's packets would be late until it caught up.
    if @out_of_order >= @max_out_of_order {
      @start_from(number)
      @lap_left = 0
      return :in_time
    }

    @previous = number
    @out_of_order += 1
  }

  if @is_behind_change(number) { return :late }

  // If this is the route's earliest packet, the lap now ends just before its number.
  @lap_left = min(@lap_left, @counter.max() - @counter.steps(number, newest))
  :in_time
}

// A packet that reaches the route uses its number up, and no number becomes unused again.
internal proof fn numbers_stay_used(was: Numbering, now: Numbering, number: u64) {
  require was.counter.has(number), now.follows(was, number)
  claim was.is_late(number) or not now.is_unused(number)
  claim every other: u64 {
    if was.newest is not none and was.counter.has(other) and now.is_unused(other) {
      was.is_unused(other)
    }
  }
}
