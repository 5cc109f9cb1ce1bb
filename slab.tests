import random

// With few distinct hashes, keys share them, and their entries run round the end of the table.
fn play(seed: u32, key_count: Int, hash_count: Int) {
  var rng = random.new(seed), slab = Slab<Int>.new(seed % 20), slots = Map<Int, Slot>()
  for _ in 0..4 * key_count {
    key = rng.below(key_count)
    hash = hash_of(key % hash_count + seed)
    expect slab.find(hash, item => item == key) == slots.get(key)
    if slots.swap_remove(key) is some(slot) {
      expect slab.remove(hash, slot) == key
    } else {
      slots[key] = slab.add(hash, key)
    }

    expect slab.size() == slots.size
  }

  expect slots.all((key, slot) => slab.at(slot) == key)
}

test "a slab finds what a Map does" (seed: u32) { play(seed, each(3, 200), each(1, 7, 200)) }

test "a slot is used again once its item is removed" {
  var slab = Slab<Int>.new()
  first = slab.add(hash_of(1), 1)
  _ = slab.remove(hash_of(1), first)
  expect slab.add(hash_of(2), 2) == first
}

test "keys whose hashes bunch up get scrambled, and a plain run of them doesn't" {
  stride = each(1, 46_368, 0x144c_bc89)
  var slab = Slab<Int>.new()
  for number in 0..1000 { _ = slab.add(hash_of(number * stride % (1 << 32)), number) }
  expect slab.is_scrambled == (stride != 1)
  for number in 0..1000 {
    expect slab.find(hash_of(number * stride % (1 << 32)), item => item == number) == Slot(number)
  }
}
