// Follows a sensor's packet numbers, to recognize packets that were sent before a change of route.

import ./counter { Counter }

// A packet is `late` if it was sent no later than the one that showed the last change, and
// `overtaken` if it's otherwise out of order or a repeat.
internal type Arrival = newest | overtaken | late

internal type Numbering {
  internal readonly counter: Counter,
  internal readonly max_out_of_order: Size,
  internal readonly newest: u64? = none,
  internal readonly previous: u64? = none,   // A packet with this number again is a copy.
  internal readonly out_of_order: Size = 0,  // The packets since the newest, apart from copies.
  // The number that showed the last change, for as long as a packet can be late.
  internal readonly changed_at: u64? = none,
}
  claim if @newest is some(newest) { @counter.has(newest) }
  claim if @changed_at is some(changed_at) { @counter.has(changed_at) and @is_behind(changed_at) }
  claim if @previous is some(previous) { @is_behind(previous) }

// Whether this number is the newest or behind it.
internal fn Numbering.is_behind(self, number: u64) -> Bool {
  @newest is some(newest) and @counter.is_behind(number, newest)
}

fn Numbering.is_behind_change(self, number: u64) -> Bool {
  @changed_at is some(changed_at) and @counter.is_behind(number, changed_at)
}

internal spec fn Numbering.restarts_at(self, number: u64) -> Bool {
  @is_behind(number) and @previous != number and @out_of_order + 1 > @max_out_of_order
}

internal spec fn Numbering.is_late(self, number: u64) -> Bool {
  @is_behind(number) and @is_behind_change(number) and not @restarts_at(number)
}

// Whether this is where `before` stands once a packet with this number has arrived.
internal spec fn Numbering.follows(self, before: Numbering, number: u64) -> Bool {
  keeps_change = before.changed_at is some(changed_at)
    and @is_behind(changed_at)
    and not before.restarts_at(number)
  @counter == before.counter
    and @max_out_of_order == before.max_out_of_order
    and @changed_at == (if keeps_change { before.changed_at } else { none })
    and @previous == number
    and if before.is_behind(number) and not before.restarts_at(number) {
      @newest == before.newest
        and @out_of_order == before.out_of_order + Int(before.previous != number)
    } else {
      @newest == number and @out_of_order == 0
    }
}

internal fn Numbering.new(counter: Counter, max_out_of_order: Size) -> Numbering {
  Numbering { counter, max_out_of_order }
}

// A new route's numbers are followed from the packet that showed it. Otherwise a run that began on
// the old route could end in a restart, which would forget the change.
internal fn Numbering.note_change(edit self, number: u64) {
  proved require @counter.has(number)

  @start_from(number)
  @changed_at = number
}

fn Numbering.start_from(edit self, number: u64) {
  proved require @counter.has(number)

  self = Numbering {
    ..Numbering.new(@counter, @max_out_of_order),
    newest: number,
    previous: number,
  }
}

internal fn Numbering.arrive(edit self, number: u64) -> Arrival {
  proved require @counter.has(number)
  claim (result is :newest) == not (old self).is_behind(number)
  claim (result is :late) == (old self).is_late(number)
  claim @follows(old self, number)

  if not @is_behind(number) {
    @newest = number
    @previous = number
    @out_of_order = 0

    // Half a lap on from a change, no packet can be from before it, and its number will come again.
    if @changed_at is some(changed_at) and not @counter.is_behind(changed_at, number) {
      @changed_at = none
    }

    return :newest
  }

  // Radios retransmit, so a copy says nothing about the sensor's counter.
  if @previous != number {
    // A run this long means that the counter was reset, or wrapped with no width given. Without
    // this, the sensor's packets would be late until it caught up.
    if @out_of_order >= @max_out_of_order {
      @start_from(number)
      return :overtaken
    }

    @previous = number
    @out_of_order += 1
  }

  if @is_behind_change(number) { :late } else { :overtaken }
}
