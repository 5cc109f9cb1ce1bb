// The assets that are wholly staged, in the batches that they're waiting for.

import ./commands { Fence }
import ./slab { Slot }

// `slot` is none once the asset has been canceled.
pub data Flight { id: Int, due: Int, slot: Slot? }

// A flight's batch, and its position there.
pub data Seat { fence: Fence, position: Int }

// No flight is due before `earliest`, so that `due_by` can skip most batches.
type Group { flights: List<Flight>, earliest: Int }

// There's a group for each fence after `landed`.
pub type Flights { groups: Deque<Group> = Deque(), pub readonly landed: Fence = 0 }

pub fn Flights.new() -> Flights { Flights {} }

// Adds the flights of the next fence, which have to be in the order of their deadlines.
pub fn Flights.push(edit self, take flights: List<Flight>) {
  earliest = flights.first()?.due else Int.max_value()
  @groups.push_back(Group { flights, earliest })
}

pub fn Flights.reschedule(edit self, seat: Seat, due: Int) {
  edit group = @group_of(seat)
  group.flights[seat.position].due = due
  group.earliest = min(group.earliest, due)
}

pub fn Flights.cancel(edit self, seat: Seat) { @group_of(seat).flights[seat.position].slot = none }

// Removes the flights of the oldest batch, if `completed` has reached its fence.
pub fn Flights.land(edit self, completed: Fence) -> List<Flight>? {
  claim if result is not none { old @landed < completed and @landed == old @landed + 1 }

  if @landed >= completed { return none }
  oldest = try @groups.pop_front()
  @landed += 1
  take oldest.flights
}

// The ids that are due by `frame`, in the order that they'll arrive.
pub fn Flights.due_by(self, frame: Int) -> List<Int> {
  var ids = List<Int>()
  for group in @groups {
    if group.earliest > frame { continue }
    for flight in group.flights {
      if flight.due <= frame and flight.slot is not none { ids.push(flight.id) }
    }
  }

  ids
}

fn Flights.group_of(self, seat: Seat) -> edit Group { @groups[Int(seat.fence - @landed) - 1] }
