// Items that each keep one numbered slot until they're removed, and can also be found by a key.
// Other structures refer to an item by its slot, which is small and needs no lookup.

import ./warm_list { warm_list }

pub type Slot = u32

// The hash of a key. It's never 0.
pub type Hash = distinct u32

// A hash of 0 marks an entry that's unused.
data Entry { hash: u32 = 0, slot: Slot = 0 }

// A run of this many used entries shows that the hashes are bunching up.
const long_run = 48

pub type Slab<T: Owned> {
  items: List<T?> = [],
  vacant: List<Slot> = [],

  // A hash table with linear probing. Its size is a power of two, and it's at most 3/4 full.
  entries: List<Entry> = [],

  // Set once the keys turn out to have a pattern that makes their hashes bunch up.
  is_scrambled: Bool = false,
}
  claim every slot in @vacant { slot < @items.size and @items[slot] is none }
  claim every later in 0..@vacant.size {
    every earlier in 0..later { @vacant[earlier] != @vacant[later] }
  }
  claim @vacant.size == @items.count(item => item is none)
  claim @items.size <= 1 << 32

// Multiplying by the golden ratio spreads a run of keys more evenly than chance would, so that they
// hardly ever collide.
pub fn hash_of(key: Int) -> Hash {
  Hash(max(u32.wrap(key) *% 0x9e37_79b9 +% scramble(u32.wrap(key >> 32)), 1))
}

fn scramble(bits: u32) -> u32 {
  spread = u64(bits) *% 0x9e37_79b9_7f4a_7c15
  u32(((spread ^ (spread >> 32)) *% 0xd6e8_feb8_6659_fd93) >> 32)
}

// It has room for `expected` items at first, and grows as it needs to.
pub fn Slab.new(expected: Size = 0) -> Slab<T> {
  claim every slot: Slot { result.item(slot) is none }

  if expected == 0 { return Slab {} }
  var table_size = 4
  while expected * 4 > table_size * 3 { table_size *= 2 }
  var entries = warm_list(table_size, () => Entry { hash: 1 })
  entries.grow_to(table_size, Entry {})
  Slab { items: warm_list<T?>(expected, () => none), entries }
}

pub fn Slab.size(self) -> Int {
  claim (result == 0) == every slot: Slot { @item(slot) is none }

  @items.size - @vacant.size
}

pub inline fn Slab.at(self, slot: Slot) -> edit T {
  @items[slot] else panic("a slot is only used until its item is removed")
}

// Returns the slot of the item with this hash that `has_key` accepts.
pub inline fn Slab.find(self, hash: Hash, has_key: fn(T) -> Bool) -> Slot? {
  claim if result is some(slot) { @item(slot) is some(item) and has_key(item) }

  var position = @home_of(u32(hash))
  while @entries.get(position) is some(entry) and entry.hash != 0 {
    if entry.hash == u32(hash) and has_key(@at(entry.slot)) { return entry.slot }
    position = @after(position)
  }

  none
}

// Returns none if the slot is vacant.
pub inline fn Slab.get(self, slot: Slot) -> read T? {
  if (try @items.get(slot)) is some(item) { item } else { none }
}

pub inline fn Slab.prefetch_item(self, slot: Slot) { @items.prefetch(slot) }

pub inline fn Slab.prefetch_entry(self, hash: Hash) { @entries.prefetch(@home_of(u32(hash))) }

// The slot that `add` will use after `count` others, if it's one that has been used before.
pub inline fn Slab.upcoming_slot(self, count: Size) -> Slot? {
  @vacant.get(@vacant.size - 1 - count)
}

// The slot that `add` will use next.
pub inline fn Slab.next_slot(self) -> Slot { @vacant.last() else Slot(@items.size) }

// No other item may have the same key.
pub inline fn Slab.add(edit self, hash: Hash, take item: T) -> Slot {
  claim result == (old self).next_slot() and (old self).item(result) is none
  claim identical(@item(result), some(item)) and @differs_only_at(old self, result)
  claim @size() == (old self).size() + 1

  slot = @next_slot()
  if @vacant.pop() is none { @append(item) } else { @items[slot] = item }
  if @enter(Entry { hash: u32(hash), slot }) >= long_run { @start_scrambling() }
  slot
}

// `hash` has to be the one that the item was added with.
pub inline fn Slab.remove(edit self, hash: Hash, slot: Slot) -> T {
  claim identical((old self).item(slot), some(result))
  claim @item(slot) is none and @differs_only_at(old self, slot)
  claim @size() == (old self).size() - 1

  home = @home_of(u32(hash))
  var gap = home
  while @entries[gap] != Entry { hash: u32(hash), slot } {
    if @entries[gap].hash == 0 {
      panic("an item is removed by the hash that it was added with")
    }

    gap = @after(gap)
  }

  // Later entries move back, if the gap would cut them off from where a search for them starts.
  mask = @entries.size - 1
  var position = @after(gap)
  while @entries[position].hash != 0 {
    if (position - @home_of(@entries[position].hash)) & mask >= (position - gap) & mask {
      @entries[gap] = @entries[position]
      gap = position
    }

    position = @after(position)
  }

  @entries[gap] = Entry {}
  if (position - home) & mask >= long_run { @start_scrambling() }
  @vacant.push(slot)
  @items[slot].take() else panic("a slot in the table has an item")
}

inline fn Slab.append(edit self, take item: T) {
  require @items.size < 1 << 32

  if @items.size * 4 >= @entries.size * 3 { @rebuild_table(max(@entries.size * 2, 4)) }
  @items.push(item)
}

fn Slab.start_scrambling(edit self) {
  if not replace(edit @is_scrambled, true) { @rebuild_table(@entries.size) }
}

fn Slab.rebuild_table(edit self, size: Size) {
  for entry in replace(edit @entries, List.filled(size, Entry {})) {
    if entry.hash != 0 { _ = @enter(entry) }
  }
}

// Returns how many used entries it passed.
inline fn Slab.enter(edit self, entry: Entry) -> Int {
  var position = @home_of(entry.hash), passed = 0
  while @entries[position].hash != 0 {
    position = @after(position)
    passed += 1
  }

  @entries[position] = entry
  passed
}

inline fn Slab.home_of(self, hash: u32) -> Int {
  bits = if @is_scrambled { scramble(hash) } else { hash }
  Int((u64(bits) << 32).mul_high(u64(@entries.size)))
}

inline fn Slab.after(self, position: Int) -> Int { (position + 1) & (@entries.size - 1) }

// The item in any slot, for claims.
pub spec fn Slab.item(self, slot: Slot) -> T? {
  if slot < @items.size { @items[slot] } else { none }
}

pub spec fn Slab.differs_only_at(self, before: Slab<T>, slot: Slot) -> Bool {
  every other: Slot { other == slot or identical(@item(other), before.item(other)) }
}
