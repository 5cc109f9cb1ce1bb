// The assets that are wholly staged, in the batches that they're waiting for.

import ./commands { Fence }
import ./slab { Slot }

// `slot` is none once the asset has been canceled.
pub data Flight { id: Int, due: Int, slot: Slot? }

// A flight's batch, and its position there.
pub data Seat { fence: Fence, position: Int }

// No flight is due before `earliest`, so that `due_by` can skip most batches.
type Group { flights: List<Flight>, earliest: Int }

// There's a group for each fence after `landed`.
pub type Flights { groups: Deque<Group> = Deque(), pub readonly landed: Fence = 0 }

pub fn Flights.new() -> Flights { Flights {} }

// Adds the flights of the next fence, which have to be in the order of their deadlines.
pub fn Flights.push(edit self, take flights: List<Flight>) {
  claim @landed == old @landed and @last_fence() == (old self).last_fence() + 1
  claim every seat: Seat {
    @slot_at(seat)
      == if Int(seat.fence) == @last_fence() {
        slot_in(flights, seat.position)
      } else {
        (old self).slot_at(seat)
      }
  }

  earliest = flights.first()?.due else Int.max_value()
  @groups.push_back(Group { flights, earliest })
}

pub fn Flights.reschedule(edit self, seat: Seat, due: Int) {
  claim @landed == old @landed and @last_fence() == (old self).last_fence()
  claim every other: Seat { @slot_at(other) == (old self).slot_at(other) }

  edit group = @group_of(seat)
  group.flights[seat.position].due = due
  group.earliest = min(group.earliest, due)
}

pub fn Flights.cancel(edit self, seat: Seat) {
  claim @landed == old @landed and @last_fence() == (old self).last_fence()
  claim every other: Seat {
    @slot_at(other) == if other == seat { none } else { (old self).slot_at(other) }
  }

  @group_of(seat).flights[seat.position].slot = none
}

// Removes the flights of the oldest batch, if `completed` has reached its fence.
pub fn Flights.land(edit self, completed: Fence) -> List<Flight>? {
  claim @last_fence() == (old self).last_fence()
  claim if result is some(flights) {
    old @landed < completed and @landed == old @landed + 1 and every seat: Seat {
      if seat.fence == @landed {
        @slot_at(seat) is none and (old self).slot_at(seat) == slot_in(flights, seat.position)
      } else {
        @slot_at(seat) == (old self).slot_at(seat)
      }
    }
  } else {
    identical(self, old self) and Int(@landed) >= min(Int(completed), @last_fence())
  }

  claim if result is some(flights) {
    every position in 0..flights.size {
      slot_in(flights, position) == (old self).slot_at(Seat { fence: @landed, position })
    }
  }

  if @landed >= completed { return none }
  oldest = try @groups.pop_front()
  @landed += 1
  take oldest.flights
}

// The ids that are due by `frame`, in the order that they'll arrive.
pub fn Flights.due_by(self, frame: Int) -> List<Int> {
  var ids = List<Int>()
  for group in @groups {
    if group.earliest > frame { continue }
    for flight in group.flights {
      if flight.due <= frame and flight.slot is not none { ids.push(flight.id) }
    }
  }

  ids
}

fn Flights.group_of(self, seat: Seat) -> edit Group { @groups[Int(seat.fence - @landed) - 1] }

// The claims above are written in these terms, which are never compiled.

pub spec fn Flights.last_fence(self) -> Int { Int(@landed) + @groups.size }

// The slot of the asset that has this seat, if any has.
pub spec fn Flights.slot_at(self, seat: Seat) -> Slot? {
  claim if result is not none { @landed < seat.fence and Int(seat.fence) <= @last_fence() }

  index = Int(seat.fence) - Int(@landed) - 1
  if 0 <= index < @groups.size { slot_in(@groups[index].flights, seat.position) } else { none }
}

pub spec fn slot_in(flights: [Flight], position: Int) -> Slot? {
  if 0 <= position < flights.size { flights[position].slot } else { none }
}
