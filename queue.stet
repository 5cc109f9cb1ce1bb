// The slots that wait to be staged, by deadline and then by serial number.
//
// Slots mostly come in the order of their serials, so each deadline has a plain line of tickets,
// and a heap for the few that come out of turn. Removing a slot only makes its ticket stale.

import sorted { SortedMap }
import ./slab { Slab, Slot, hash_of }

// A ticket is stale once its slot's stamp has changed.
data Ticket { serial: Int, slot: Slot, stamp: u32 }

// It has at least one ticket. `line` is in the order of their serials, and is used up as far as
// `head`.
type Bucket {
  due: Int,
  line: List<Ticket> = [],
  head: Size = 0,
  out_of_turn: Heap<Ticket> = Heap(),
}
  claim @head <= @line.size

// Sweeping isn't worth its while for fewer stale tickets than this.
const least_sweep = 256

// How many of a line's tickets `look_ahead` shows. It's enough for their cache misses to overlap,
// and few enough that what's fetched is still in the cache when it's used.
const line_look_ahead = 48

// How many of a heap's tickets it shows. These are the top three levels, which have the next three
// to leave.
const heap_look_ahead = 7

// How far past its end a line is prefetched as it grows. This many tickets fill a cache line.
const tickets_ahead = 4

pub type Queue {
  buckets: Slab<Bucket> = Slab.new(),
  order: SortedMap<Int, Slot> = SortedMap.new(),

  // The first bucket in `order`.
  front: Slot? = none,

  // By slot. A sweep comes long before a stamp could wrap round to a stale ticket's.
  stamps: List<u32> = [],
  removed_since_sweep: u32 = 0,
  pub readonly size: Size = 0,
}
  claim @order.is_valid() and @front == @order.entries().first()?.value
  claim every entry in @order.entries() { @buckets.item(entry.value)?.due == entry.key }
  claim every found: Slot {
    if @buckets.item(found) is some(bucket) { @order.get(bucket.due) == found }
  }
  claim every due: Int {
    every slot: Slot {
      every stamp: u32 {
        if @tickets(due, slot, stamp) > 0 {
          slot < @stamps.size and @stamps[slot] -% stamp <= @removed_since_sweep
        }
      }
    }
  }

pub fn Queue.new() -> Queue {
  claim every slot: Slot {
    every due: Int { result.count(slot, due) == 0 }
  }

  Queue {}
}

// The slot mustn't be in the queue already.
pub inline fn Queue.push(edit self, slot: Slot, due: Int, serial: Int) {
  claim @differs_by(old self, slot, due, 1)

  @make_stamp(slot)
  ticket = Ticket { serial, slot, stamp: @stamps[slot] }
  found = @buckets.find(hash_of(due), bucket => bucket.due == due) else @open_bucket(due)
  @buckets.at(found).push(ticket)
  @size += 1
}

// The slot has to be in the queue.
pub fn Queue.remove(edit self, slot: Slot) {
  claim every other: Slot {
    every due: Int {
      @count(other, due) == if other == slot { 0 } else { (old self).count(other, due) }
    }
  }

  @stamps[slot] +%= 1
  @size -= 1
  @removed_since_sweep += 1
  if @removed_since_sweep > @size + least_sweep { @sweep() }
}

// Returns the most urgent slot, and drops the stale tickets that are ahead of it.
pub inline fn Queue.first(edit self) -> Slot? {
  claim @size == old @size and @has_the_same_slots(old self)
  claim result == @next()
  claim if result is some(slot) { @count(slot, @least_due()) > 0 }
  claim every slot: Slot {
    every due: Int {
      if @count(slot, due) > 0 { result is not none and @least_due() <= due }
    }
  }

  loop {
    invariant @size == old @size and @has_the_same_slots(old self)

    ticket = @buckets.at(try @front).first()
    if ticket.is_current(@stamps) { return ticket.slot }
    @drop_first_ticket()
  }
}

// Removes the slot that `first` has just returned.
pub inline fn Queue.pop(edit self) {
  claim if (old self).next() is some(slot) {
    @differs_by(old self, slot, (old self).least_due(), -1)
  }

  claim @size == old @size - 1

  @drop_first_ticket()
  @size -= 1
}

pub inline fn Queue.prefetch(self, slot: Slot) { @stamps.prefetch(slot) }

// Shows `visit` some of the slots that come soonest, and returns how many are from the line. They
// may be stale, so this is only good for prefetching.
pub inline fn Queue.look_ahead(self, visit: fn(Slot)) -> Int {
  bucket = @buckets.at(@front else return 0)
  soonest = bucket.line[bucket.head..].first_items(line_look_ahead)
  for ticket in soonest { visit(ticket.slot) }
  for ticket in bucket.out_of_turn.unordered().first_items(heap_look_ahead) { visit(ticket.slot) }
  soonest.size
}

// How many slots have the earliest deadline. It may count stale ones, so this is only good for
// making room.
pub inline fn Queue.soonest_count(self) -> Int {
  bucket = @buckets.at(@front else return 0)
  bucket.line.size - bucket.head + bucket.out_of_turn.size
}

// The slots that are due by `frame`, most urgent first.
pub fn Queue.due_by(self, frame: Int) -> List<Slot> {
  var slots = List<Slot>()
  for entry in @order.iter().at_most(frame) {
    for ticket in @buckets.at(entry.value).current_tickets(@stamps) { slots.push(ticket.slot) }
  }

  slots
}

inline fn Queue.make_stamp(edit self, slot: Slot) {
  claim slot < @stamps.size and @has_the_same_slots(old self)

  while @stamps.size <= slot { @stamps.push(0) }
}

fn Queue.open_bucket(edit self, due: Int) -> Slot {
  claim @buckets.item(result)?.due == due and @has_the_same_tickets(old self)

  opened = @buckets.add(hash_of(due), Bucket { due })

  // A second bucket for one deadline would hide the first one's tickets.
  if @order.put(due, opened) is not none { panic("the slab finds every bucket") }
  @front = @order.first()?.value
  opened
}

fn Queue.close_bucket(edit self, closed: Slot) {
  require @buckets.at(closed).is_empty()

  claim @has_the_same_tickets(old self) and @buckets.differs_only_at(old @buckets, closed)

  due = @buckets.at(closed).due
  _ = @buckets.remove(hash_of(due), closed)
  _ = if @front == closed { @order.pop_first()?.value } else { @order.remove(due) }
  @front = @order.first()?.value
}

inline fn Queue.drop_first_ticket(edit self) {
  claim @stamps == old @stamps and @size == old @size
  claim (old self).first_ticket() is some(dropped) and every due: Int {
    every slot: Slot {
      every stamp: u32 {
        is_dropped = due == (old self).least_due() and dropped.matches(slot, stamp)
        @tickets(due, slot, stamp) == (old self).tickets(due, slot, stamp) - Int(is_dropped)
      }
    }
  }

  front = @front else panic("the caller has seen a ticket")
  edit bucket = @buckets.at(front)
  bucket.drop_first()
  if bucket.is_empty() { @close_bucket(front) }
}

// Drops every stale ticket. Otherwise they would pile up behind an asset that's never staged.
fn Queue.sweep(edit self) {
  claim @has_the_same_slots(old self)

  all = @order.values()
  for done, swept in all {
    invariant @has_the_same_slots(old self) and @stamps == old @stamps
    invariant every found: Slot {
      if @buckets.item(found) is some(bucket) {
        bucket.is_swept(@stamps) or any at in done..all.size { all[at] == found }
      }
    }

    edit bucket = @buckets.at(swept)
    bucket.sweep(@stamps)
    if bucket.is_empty() { @close_bucket(swept) }
  }

  @removed_since_sweep = 0
}

inline fn Bucket.push(edit self, ticket: Ticket) {
  claim @differs_by(old self, ticket, 1)

  if @line.last() is some(last) and last.serial > ticket.serial {
    @out_of_turn.push(ticket, is_earlier)
  } else {
    @line.push(ticket)
    @line.prefetch(@line.size + tickets_ahead)
  }
}

inline fn Bucket.drop_first(edit self) {
  require @head < @line.size or not @out_of_turn.is_empty()

  claim (old self).first_ticket() is some(ticket) and @differs_by(old self, ticket, -1)

  if @is_next_in_line() {
    @head += 1
    if @head * 4 >= @line.size * 3 { @drop_used() }
  } else {
    @out_of_turn.pop(is_earlier)
  }
}

fn Bucket.sweep(edit self, stamps: [u32]) {
  claim @due == old @due and every slot: Slot {
    every stamp: u32 {
      @tickets(slot, stamp)
        == if stamps.get(slot) == stamp { (old self).tickets(slot, stamp) } else { 0 }
    }
  }

  @drop_used()
  @line.retain(ticket => ticket.is_current(stamps))
  @out_of_turn.retain(ticket => ticket.is_current(stamps), is_earlier)
}

fn Bucket.drop_used(edit self) { @line.remove_range(0, replace(edit @head, 0)) }

inline fn Bucket.is_empty(self) -> Bool { @line.is_empty() and @out_of_turn.is_empty() }

inline fn Bucket.is_next_in_line(self) -> Bool {
  other = @out_of_turn.peek() else return true
  @line.get(@head) is some(next) and is_earlier(next, other)
}

inline fn Bucket.first(self) -> Ticket {
  claim @first_ticket() == result and @tickets(result.slot, result.stamp) > 0

  if @is_next_in_line() {
    @line[@head]
  } else {
    @out_of_turn.peek() else panic("it isn't in the line")
  }
}

fn Bucket.current_tickets(self, stamps: [u32]) -> List<Ticket> {
  var tickets = @out_of_turn.unordered().filter(ticket => ticket.is_current(stamps))
  needs_sorting = not tickets.is_empty()
  for ticket in @line[@head..] {
    if ticket.is_current(stamps) { tickets.push(ticket) }
  }

  if needs_sorting { tickets.sort_by_int(ticket => ticket.serial) }
  tickets
}

inline fn Ticket.is_current(self, stamps: [u32]) -> Bool { stamps[@slot] == @stamp }

fn is_earlier(a: Ticket, b: Ticket) -> Bool { a.serial < b.serial }

// The claims above are written in these terms, which are never compiled.

// How many times the slot is in the queue with this deadline.
pub spec fn Queue.count(self, slot: Slot, due: Int) -> Int {
  claim result >= 0

  if @stamps.get(slot) is some(stamp) { @tickets(due, slot, stamp) } else { 0 }
}

pub spec fn Queue.least_due(self) -> Int {
  claim every due: Int {
    if @order.has(due) { result <= due }
  }

  @order.first()?.key else 0
}

// The slot that `pop` would remove.
pub spec fn Queue.next(self) -> Slot? {
  ticket = try @first_ticket()
  if @stamps.get(ticket.slot) == ticket.stamp { ticket.slot } else { none }
}

pub spec fn Queue.has_the_same_slots(self, before: Queue) -> Bool {
  every slot: Slot {
    every due: Int { @count(slot, due) == before.count(slot, due) }
  }
}

pub spec fn Queue.differs_by(self, before: Queue, slot: Slot, due: Int, change: Int) -> Bool {
  every other: Slot {
    every when: Int {
      @count(other, when)
        == before.count(other, when) + if other == slot and when == due { change } else { 0 }
    }
  }
}

spec fn Queue.has_the_same_tickets(self, before: Queue) -> Bool {
  @stamps == before.stamps and @size == before.size and every due: Int {
    every slot: Slot {
      every stamp: u32 {
        @tickets(due, slot, stamp) == before.tickets(due, slot, stamp)
      }
    }
  }
}

spec fn Queue.first_ticket(self) -> Ticket? { try (try @buckets.item(try @front)).first_ticket() }

spec fn Queue.tickets(self, due: Int, slot: Slot, stamp: u32) -> Int {
  claim result >= 0

  if not Int.min_value() <= due <= Int.max_value() { return 0 }
  found = @order.get(due) else return 0
  bucket = @buckets.item(found) else return 0
  bucket.tickets(slot, stamp)
}

spec fn Bucket.tickets(self, slot: Slot, stamp: u32) -> Int {
  opaque

  claim result >= 0
  claim if @is_empty() { result == 0 }

  @line[@head..].count(ticket => ticket.matches(slot, stamp))
    + @out_of_turn.items().count(ticket => ticket.matches(slot, stamp))
}

spec fn Bucket.first_ticket(self) -> Ticket? {
  if @is_next_in_line() { @line.get(@head) } else { @out_of_turn.items().first() }
}

spec fn Bucket.differs_by(self, before: Bucket, ticket: Ticket, change: Int) -> Bool {
  @due == before.due and every slot: Slot {
    every stamp: u32 {
      @tickets(slot, stamp)
        == before.tickets(slot, stamp) + if ticket.matches(slot, stamp) { change } else { 0 }
    }
  }
}

spec fn Bucket.is_swept(self, stamps: [u32]) -> Bool {
  every slot: Slot {
    every stamp: u32 {
      if @tickets(slot, stamp) > 0 { stamps.get(slot) == stamp }
    }
  }
}

spec fn Ticket.matches(self, slot: Slot, stamp: u32) -> Bool { @slot == slot and @stamp == stamp }
