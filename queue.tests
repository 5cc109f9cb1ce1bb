import random

fn Queue.ticket_count(self) -> Int {
  @order.values().sum(slot => @buckets.at(slot).line.size + @buckets.at(slot).out_of_turn.size)
}

// The plain queue is a Map from each slot to its deadline and serial.
fn plain_due_by(waiting: Map<Slot, (Int, Int)>, frame: Int) -> List<Slot> {
  waiting.entry_list()
    .filter(entry => entry.value.0 <= frame)
    .sorted_by(entry => entry.value)
    .map(entry => entry.key)
}

fn play(seed: u32, deadline_count: Int, pop_chance: F64) {
  var rng = random.new(seed), queue = Queue.new(), waiting = Map<Slot, (Int, Int)>()
  for serial in 0..700 {
    slot = Slot(rng.below(24))
    due = rng.below(deadline_count)
    before = waiting.swap_remove(slot)
    if before is not none { queue.remove(slot) }
    if rng.chance(0.8) {
      kept = before?.1 else serial
      queue.push(slot, due, kept)
      waiting[slot] = (due, kept)
    }

    if rng.chance(pop_chance) {
      first = queue.first()
      expect first == plain_due_by(waiting, deadline_count).first()
      if first is some(popped) {
        queue.pop()
        waiting.swap_remove(popped)
      }
    }

    expect queue.due_by(due) == plain_due_by(waiting, due) and queue.size == waiting.size
  }
}

test "the queue keeps the order of a sorted list" (seed: u32) {
  play(seed, u32(1) << (seed % 7), if seed / 7 % 2 == 0 { 0.02 } else { 0.4 })
}

test "stale tickets don't pile up behind a slot that's never staged" {
  var queue = Queue.new()
  queue.push(0, due: 0, serial: 0)
  deadline_count = each(1, 10_000)
  for serial in 1..10_000 {
    queue.push(1, serial % deadline_count, serial)
    queue.remove(1)
    expect queue.ticket_count() <= least_sweep + 2
  }
}

test "a batch needn't make room for the slots of later deadlines" {
  var queue = Queue.new()
  expect queue.soonest_count() == 0
  for slot in 0..100 {
    queue.push(Slot(slot), due: if slot < 3 { 5 } else { 6 }, serial: -slot)
  }

  expect queue.soonest_count() == 3
  for _ in 0..4 {
    _ = queue.first()
    queue.pop()
  }

  expect queue.soonest_count() == 96
}
