// The slots that wait to be staged, by deadline and then by serial number.
//
// Slots mostly come in the order of their serials, so each deadline has a plain line of tickets,
// and a heap for the few that come out of turn. Removing a slot only makes its ticket stale.

import sorted { SortedMap }
import ./slab { Slab, Slot, hash_of }

// A ticket is stale once its slot's stamp has changed.
data Ticket { serial: Int, slot: Slot, stamp: u32 }

// It has at least one ticket. `line` is in the order of their serials, and is used up as far as
// `head`.
type Bucket {
  due: Int,
  line: List<Ticket> = [],
  head: Size = 0,
  out_of_turn: Heap<Ticket> = Heap(),
}

// Sweeping isn't worth its while for fewer stale tickets than this.
const least_sweep = 256

pub type Queue {
  buckets: Slab<Bucket> = Slab.new(),
  order: SortedMap<Int, Slot> = SortedMap.new(),

  // The first bucket in `order`.
  front: Slot? = none,

  // By slot. A sweep comes long before a stamp could wrap round to a stale ticket's.
  stamps: List<u32> = [],
  removed_since_sweep: Int = 0,
  pub readonly size: Size = 0,
}

pub fn Queue.new() -> Queue { Queue {} }

// The slot mustn't be in the queue already.
pub inline fn Queue.push(edit self, slot: Slot, due: Int, serial: Int) {
  while @stamps.size <= slot { @stamps.push(0) }
  ticket = Ticket { serial, slot, stamp: @stamps[slot] }
  found = @buckets.find(hash_of(due), bucket => bucket.due == due) else @open_bucket(due)
  edit bucket = @buckets.at(found)
  if bucket.line.last() is some(last) and last.serial > serial {
    bucket.out_of_turn.push(ticket, is_earlier)
  } else {
    bucket.line.push(ticket)
    bucket.line.prefetch(bucket.line.size + 4)
  }

  @size += 1
}

// The slot has to be in the queue.
pub fn Queue.remove(edit self, slot: Slot) {
  @stamps[slot] +%= 1
  @size -= 1
  @removed_since_sweep += 1
  if @removed_since_sweep > @size + least_sweep { @sweep() }
}

// Returns the most urgent slot, and drops the stale tickets that are ahead of it.
pub inline fn Queue.first(edit self) -> Slot? {
  claim @size == old @size

  loop {
    ticket = @buckets.at(try @front).first()
    if ticket.is_current(@stamps) { return ticket.slot }
    @drop_first_ticket()
  }
}

// Removes the slot that `first` has just returned.
pub inline fn Queue.pop(edit self) {
  @drop_first_ticket()
  @size -= 1
}

pub inline fn Queue.prefetch(self, slot: Slot) { @stamps.prefetch(slot) }

// Shows `visit` some of the slots that come soonest, and returns how many are from the line. They
// may be stale, so this is only good for prefetching.
pub inline fn Queue.look_ahead(self, visit: fn(Slot)) -> Int {
  bucket = @buckets.at(@front else return 0)
  soonest = bucket.line[bucket.head..].first_items(48)
  for ticket in soonest { visit(ticket.slot) }
  for ticket in bucket.out_of_turn.unordered().first_items(7) { visit(ticket.slot) }
  soonest.size
}

// The slots that are due by `frame`, most urgent first.
pub fn Queue.due_by(self, frame: Int) -> List<Slot> {
  var slots = List<Slot>()
  for entry in @order.iter().at_most(frame) {
    for ticket in @buckets.at(entry.value).current_tickets(@stamps) { slots.push(ticket.slot) }
  }

  slots
}

fn Queue.open_bucket(edit self, due: Int) -> Slot {
  opened = @buckets.add(hash_of(due), Bucket { due })
  _ = @order.put(due, opened)
  if @front is none or @front is some(front) and due < @buckets.at(front).due { @front = opened }
  opened
}

fn Queue.close_bucket(edit self, closed: Slot) {
  due = @buckets.at(closed).due
  _ = @buckets.remove(hash_of(due), closed)
  _ = if @front == closed { @order.pop_first()?.value } else { @order.remove(due) }
  @front = @order.first()?.value
}

inline fn Queue.drop_first_ticket(edit self) {
  front = @front else panic("the caller has seen a ticket")
  edit bucket = @buckets.at(front)
  if bucket.is_next_in_line() { bucket.advance() } else { bucket.out_of_turn.pop(is_earlier) }
  if bucket.is_empty() { @close_bucket(front) }
}

// Drops every stale ticket. Otherwise they would pile up behind an asset that's never staged.
fn Queue.sweep(edit self) {
  @removed_since_sweep = 0
  for swept in @order.values() {
    edit bucket = @buckets.at(swept)
    bucket.drop_used()
    bucket.line.retain(ticket => ticket.is_current(@stamps))
    bucket.out_of_turn.retain(ticket => ticket.is_current(@stamps), is_earlier)
    if bucket.is_empty() { @close_bucket(swept) }
  }
}

inline fn Bucket.advance(edit self) {
  @head += 1
  if @head * 4 >= @line.size * 3 { @drop_used() }
}

fn Bucket.drop_used(edit self) { @line.remove_range(0, replace(edit @head, 0)) }

inline fn Bucket.is_empty(self) -> Bool { @line.is_empty() and @out_of_turn.is_empty() }

inline fn Bucket.is_next_in_line(self) -> Bool {
  other = @out_of_turn.peek() else return true
  @line.get(@head) is some(next) and is_earlier(next, other)
}

inline fn Bucket.first(self) -> Ticket {
  if @is_next_in_line() {
    @line[@head]
  } else {
    @out_of_turn.peek() else panic("it isn't in the line")
  }
}

fn Bucket.current_tickets(self, stamps: [u32]) -> List<Ticket> {
  var tickets = @out_of_turn.unordered().filter(ticket => ticket.is_current(stamps))
  needs_sorting = not tickets.is_empty()
  for ticket in @line[@head..] {
    if ticket.is_current(stamps) { tickets.push(ticket) }
  }

  if needs_sorting { tickets.sort_by_int(ticket => ticket.serial) }
  tickets
}

inline fn Ticket.is_current(self, stamps: [u32]) -> Bool { stamps[@slot] == @stamp }

fn is_earlier(a: Ticket, b: Ticket) -> Bool { a.serial < b.serial }
