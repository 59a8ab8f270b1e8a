// Follows a sensor's packet numbers, to recognize packets that were sent before a change of route.

import ./counter { Counter }

// A packet is `late` if it was sent no later than the one that showed the last change, and
// `overtaken` if it's otherwise out of order or a repeat.
internal type Arrival = newest | overtaken | late

internal type Numbering {
  internal readonly counter: Counter,
  internal readonly max_out_of_order: Size,
  internal readonly newest: u64? = none,
  internal readonly previous: u64? = none,   // A packet with this number again is a copy.
  internal readonly out_of_order: Size = 0,  // The packets since the newest, apart from copies.
  internal readonly changed_at: u64? = none,
}
  claim if @changed_at is some(changed_at) { @is_behind(changed_at) }
  claim if @previous is some(previous) { @is_behind(previous) }

// Whether this number is no higher than the newest.
internal spec fn Numbering.is_behind(self, number: u64) -> Bool {
  @newest is some(newest) and number <= newest
}

internal spec fn Numbering.restarts_at(self, number: u64) -> Bool {
  @is_behind(number) and @previous != number and @out_of_order + 1 > @max_out_of_order
}

internal spec fn Numbering.is_late(self, number: u64) -> Bool {
  @changed_at is some(changed_at) and number <= changed_at and not @restarts_at(number)
}

// Whether this is where `before` stands once a packet with this number has arrived.
internal spec fn Numbering.follows(self, before: Numbering, number: u64) -> Bool {
  @max_out_of_order == before.max_out_of_order
    and @previous == number
    and if before.is_behind(number) and not before.restarts_at(number) {
      @newest == before.newest
        and @out_of_order == before.out_of_order + Int(before.previous != number)
    } else {
      @newest == number and @out_of_order == 0
    }
}

internal fn Numbering.new(counter: Counter, max_out_of_order: Size) -> Numbering {
  Numbering { counter, max_out_of_order }
}

// A new route's numbers are followed from the packet that showed it. Otherwise a run that began on
// the old route could end in a restart, which would forget the change.
internal fn Numbering.note_change(edit self, number: u64) {
  @start_from(number)
  @changed_at = number
}

fn Numbering.start_from(edit self, number: u64) {
  self = Numbering {
    ..Numbering.new(@counter, @max_out_of_order),
    newest: number,
    previous: number,
  }
}

internal fn Numbering.arrive(edit self, number: u64) -> Arrival {
  claim (result is :newest) == not (old self).is_behind(number)
  claim (result is :late) == (old self).is_late(number)
  claim @follows(old self, number)
  claim @changed_at == if (old self).restarts_at(number) { none } else { old @changed_at }

  if not (@newest is some(newest) and number <= newest) {
    @newest = number
    @previous = number
    @out_of_order = 0
    return :newest
  }

  // Radios retransmit, so a copy says nothing about the sensor's counter.
  if @previous != number {
    // A run this long means that the counter wrapped or was reset. Without this, all of the
    // sensor's packets would be late from then on.
    if @out_of_order >= @max_out_of_order {
      @start_from(number)
      return :overtaken
    }

    @previous = number
    @out_of_order += 1
  }

  if @changed_at is some(changed_at) and number <= changed_at { :late } else { :overtaken }
}
