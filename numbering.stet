// Follows a sensor's packet numbers, to recognize packets that were sent before a change of route.

// A packet is `late` if it was sent no later than the one that showed the last change, and
// `overtaken` if it's otherwise out of order or a repeat.
internal type Arrival = newest | overtaken | late

internal type Numbering {
  max_out_of_order: Size,
  newest: u64? = none,
  out_of_order: Size = 0,  // How many packets have arrived since the newest.
  changed_at: u64? = none,
}

internal fn Numbering.new(max_out_of_order: Size) -> Numbering { Numbering { max_out_of_order } }

internal fn Numbering.note_change(edit self, number: u64) { @changed_at = number }

internal fn Numbering.arrive(edit self, number: u64) -> Arrival {
  if not (@newest is some(newest) and number <= newest) {
    @newest = number
    @out_of_order = 0
    return :newest
  }

  // A run this long means that the sensor's counter wrapped or was reset. Without this, all of its
  // packets would be late from then on.
  if @out_of_order >= @max_out_of_order {
    self = Numbering { max_out_of_order: @max_out_of_order, newest: number }
    return :overtaken
  }

  @out_of_order += 1
  if @changed_at is some(changed_at) and number <= changed_at { :late } else { :overtaken }
}
