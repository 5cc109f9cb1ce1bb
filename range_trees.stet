// B+ trees of byte ranges that don't overlap, with one pool of nodes for all of them.
//
// A node is searched by comparing all of its keys at once, so a leaf needn't be sorted, and a range
// comes and goes without moving any other. Each leaf covers a stretch of offsets, and a range that
// crosses from one stretch to another is stored as a piece in each. A node is freed when it's
// empty.

import masks
import ./slab { Slot }
import ./warm_list { warm_list }

// Offsets are narrow, so that a vector has room for many.
pub const offset_limit = 1 << 30

pub data Piece { start: i32, end: i32, owner: Slot }

// The slot that holds some of the bytes that were asked for.
pub data Taken { owner: Slot }

// The root is a leaf if the height is 0.
pub data Tree { root: u32, height: u32 }

// Where a piece is stored: its leaf's number times `leaf_size`, plus its lane. A split may move it.
pub type Spot = u32

pub const no_spot: Spot = u32.max_value()

const leaf_size = 32
const branch_size = 64
const unused_low: i32 = offset_limit

type Leaf {
  starts: [i32; leaf_size] = [0; leaf_size],
  ends: [i32; leaf_size] = [0; leaf_size],
  owners: [Slot; leaf_size] = [0; leaf_size],
}

// These are kept apart from the leaves, so that releasing a piece touches little memory. `used` has
// a bit for each lane, and `label` is the one that the leaf's tree was planted with.
data LeafHead { used: u32, label: Slot }

// Each child covers the offsets from its low up to the next one's. The first low is always 0, and
// the last is always unused.
type Branch {
  lows: [i32; branch_size] = [unused_low; branch_size],
  children: [u32; branch_size] = [0; branch_size],
}

// The upper half of a node that has been split.
data Sibling { low: i32, node: u32 }

type Pool<T: Plain> { nodes: List<T> = [], vacant: List<u32> = [] }

pub type Forest {
  leaves: Pool<Leaf> = Pool {},
  heads: List<LeafHead> = [],
  branches: Pool<Branch> = Pool {},

  // By owner, the spots of up to two of its pieces, which then take no search to find.
  bookmarks: List<[Spot; 2]> = [],
}

// It has room at first for `owner_count` owners of two pieces, in leaves that are two thirds full.
pub fn Forest.new(owner_count: Size = 0) -> Forest {
  leaves = warm_list(owner_count * 3 / leaf_size, () => Leaf { starts: [1; leaf_size] })
  Forest { leaves: Pool { nodes: leaves }, bookmarks: warm_list(owner_count, () => [no_spot; 2]) }
}

// Returns a tree of a few pieces. It's freed when its last leaf is pruned.
pub fn Forest.plant(edit self, pieces: [Piece], label: Slot) -> Tree {
  require pieces.size < leaf_size

  var leaf = Leaf {}
  for lane, piece in pieces { leaf.put(lane, piece) }
  Tree { root: @add_leaf(leaf, LeafHead { used: (u32(1) << pieces.size) - 1, label }), height: 0 }
}

// Holds as much of the top of `wanted` as one leaf covers, and returns that piece's start and spot.
// If any of it is taken, it fails with the owner of the last byte that is.
pub inline fn Forest.hold(edit self, edit tree: Tree, wanted: Piece) -> (i32, Spot) fails Taken {
  loop {
    (node, low) = @find_leaf(tree, wanted.end - 1)
    in_the_way = @lanes_in_the_way(node, wanted)
    if in_the_way != 0 {
      fail Taken { owner: @leaves.nodes[node].last_owner(in_the_way) }
    }

    if not @is_full(node) {
      start = max(wanted.start, low)
      return (start, @put(node, Piece { ..wanted, start }))
    }

    tree = @split(tree, wanted.end - 1)
  }
}

// Holds two pieces whole, and bookmarks them, if that takes no more than a free lane for each.
// Neither search waits for the other, so it's much quicker than holding them in turn.
pub inline fn Forest.hold_pair(edit self, trees: [Tree; 2], pieces: [Piece; 2]) -> Bool {
  (first, first_low) = @find_leaf(trees[0], pieces[0].end - 1)
  (second, second_low) = @find_leaf(trees[1], pieces[1].end - 1)
  is_easy = (first != second)
    & @has_room(first, first_low, pieces[0])
    & @has_room(second, second_low, pieces[1])
  if is_easy {
    @bookmarks[pieces[0].owner] = [@put(first, pieces[0]), @put(second, pieces[1])]
  }

  is_easy
}

// Returns the start and spot of the piece that ends at `end`.
pub simd fn Forest.find(self, tree: Tree, end: i32) -> (i32, Spot) {
  (node, _) = @find_leaf(tree, end - 1)
  leaf = @leaves.nodes[node]
  lane = (@heads[node].used & masks.bitmask_x32(at => leaf.ends[at] == end)).trailing_zeros()
  (leaf.starts[lane], spot_of(node, lane))
}

// If that leaves the leaf empty, it returns the label of the tree, which has to be pruned next.
pub inline fn Forest.release(edit self, spot: Spot) -> Slot? {
  edit head = @heads[spot / leaf_size]
  head.used &= ~(u32(1) << (spot % leaf_size))
  if head.used == 0 { head.label } else { none }
}

// Frees the leaf that `spot` was the last piece of, and returns what's left of the tree.
pub fn Forest.prune(edit self, tree: Tree, spot: Spot) -> Tree? {
  if @prune_below(tree, @leaves.nodes[spot / leaf_size].starts[spot % leaf_size]) { return none }
  var rest = tree
  while rest.height > 0 and @branches.nodes[rest.root].lows[1] == unused_low {
    decreases rest.height

    @branches.vacant.push(rest.root)
    rest = @subtree(rest, 0)
  }

  rest
}

// Call this before an owner holds anything.
pub inline fn Forest.clear_bookmarks(edit self, owner: Slot) {
  while @bookmarks.size <= owner { @bookmarks.push([no_spot; 2]) }
  @bookmarks[owner] = [no_spot; 2]
}

// Follows the piece at `spot` wherever it moves, if the owner has a bookmark with that number.
pub inline fn Forest.set_bookmark(edit self, owner: Slot, number: Int, spot: Spot) {
  if edit @bookmarks[owner].get(number) is some(bookmark) { bookmark = spot }
}

pub inline fn Forest.prefetch_bookmarks(self, owner: Slot) { @bookmarks.prefetch(owner) }

pub inline fn Forest.bookmark(self, owner: Slot, number: Int) -> Spot {
  @bookmarks[owner].get(number) else no_spot
}

inline fn Forest.lanes_in_the_way(self, node: u32, piece: Piece) -> u32 {
  @heads[node].used & @leaves.nodes[node].overlaps(piece)
}

inline fn Forest.is_full(self, node: u32) -> Bool { @heads[node].used == u32.max_value() }

inline fn Forest.has_room(self, node: u32, low: i32, piece: Piece) -> Bool {
  (low <= piece.start) & (@lanes_in_the_way(node, piece) == 0) & (not @is_full(node))
}

inline fn Forest.put(edit self, node: u32, piece: Piece) -> Spot {
  lane = (~@heads[node].used).trailing_zeros()
  @heads[node].used |= u32(1) << lane
  @leaves.nodes[node].put(lane, piece)
  spot_of(node, lane)
}

// Returns the leaf that covers `offset`, and the least offset that it covers.
inline fn Forest.find_leaf(self, tree: Tree, offset: i32) -> (u32, i32) {
  var node = tree.root, low = i32(0)
  for _ in 0..tree.height {
    branch = @branches.nodes[node]
    position = branch.position_of(offset)
    low = max(low, branch.lows[position])
    node = branch.children[position]
  }

  (node, low)
}

// Splits the leaf that covers `offset`, and each branch above it that fills up as a result.
fn Forest.split(edit self, tree: Tree, offset: i32) -> Tree {
  sibling = @split_below(tree, offset) else return tree
  var root = Branch {}
  root.insert(0, Sibling { low: 0, node: tree.root })
  root.insert(1, sibling)
  Tree { root: @branches.add(root), height: tree.height + 1 }
}

simd fn Forest.split_below(edit self, tree: Tree, offset: i32) -> Sibling? {
  decreases tree.height

  if tree.height == 0 { return @split_leaf(tree.root) }
  position = @branches.nodes[tree.root].position_of(offset)

  // allow(deep-input): it recurses once for each level, and a level takes 32 times as many splits.
  sibling = try @split_below(@subtree(tree, position), offset)
  edit branch = @branches.nodes[tree.root]
  branch.insert(position + 1, sibling)
  if branch.lows[branch_size - 1] == unused_low { return none }
  (low, upper) = branch.split()
  Sibling { low, node: @branches.add(upper) }
}

// The upper half of a full leaf's pieces move to the same lanes of a new one.
inline fn Forest.split_leaf(edit self, node: u32) -> Sibling {
  leaf = @leaves.nodes[node]
  low = leaf.median_start()
  var moving = masks.bitmask_x32(lane => leaf.starts[lane] >= low)
  @heads[node].used = ~moving
  upper = @add_leaf(leaf, LeafHead { ..@heads[node], used: moving })
  while moving != 0 {
    lane = moving.trailing_zeros()
    moving &= moving - 1
    for edit bookmark in @bookmarks[leaf.owners[lane]] {
      // Which of the two it is can't be predicted, so this takes no branch.
      bookmark ^= u32(Int(bookmark == spot_of(node, lane))) * (bookmark ^ spot_of(upper, lane))
    }
  }

  Sibling { low, node: upper }
}

inline fn Forest.add_leaf(edit self, leaf: Leaf, head: LeafHead) -> u32 {
  node = @leaves.add(leaf)
  if node < @heads.size { @heads[node] = head } else { @heads.push(head) }
  node
}

// Returns whether the whole of this tree has been freed.
simd fn Forest.prune_below(edit self, tree: Tree, offset: i32) -> Bool {
  decreases tree.height

  if tree.height == 0 {
    @leaves.vacant.push(tree.root)
    return true
  }

  position = @branches.nodes[tree.root].position_of(offset)

  // allow(deep-input): it recurses once for each level of the tree.
  if not @prune_below(@subtree(tree, position), offset) { return false }
  edit branch = @branches.nodes[tree.root]
  if branch.lows[1] != unused_low {
    branch.remove(position)
    return false
  }

  @branches.vacant.push(tree.root)
  true
}

inline fn Forest.subtree(self, tree: Tree, position: Int) -> Tree {
  Tree { root: @branches.nodes[tree.root].children[position], height: tree.height - 1 }
}

inline fn spot_of(node: u32, lane: Int) -> Spot { Spot(Int(node) * leaf_size + lane) }

inline fn Pool.add(edit self, node: T) -> u32 {
  if @vacant.pop() is some(number) {
    @nodes[number] = node
    if @vacant.last() is some(next) { @nodes.prefetch(next) }
    return number
  }

  @nodes.push(node)
  u32(@nodes.size - 1)
}

inline fn Leaf.put(edit self, lane: Int, piece: Piece) {
  @starts[lane] = piece.start
  @ends[lane] = piece.end
  @owners[lane] = piece.owner
}

inline fn Leaf.overlaps(self, piece: Piece) -> u32 {
  masks.bitmask_x32(lane => (@starts[lane] < piece.end) & (@ends[lane] > piece.start))
}

fn Leaf.last_owner(self, lanes: u32) -> Slot {
  var last = lanes.trailing_zeros()
  for lane in last..leaf_size {
    if (lanes >> lane) & 1 == 1 and @starts[lane] > @starts[last] { last = lane }
  }

  @owners[last]
}

// The leaf has to be full.
inline fn Leaf.median_start(self) -> i32 {
  var ranks = [i32(0); leaf_size]
  for other in @starts {
    for lane in 0..leaf_size {
      ranks[lane] += if other < @starts[lane] { 1 } else { 0 }
    }
  }

  @starts[masks.bitmask_x32(lane => ranks[lane] == leaf_size / 2).trailing_zeros()]
}

inline fn Branch.position_of(self, offset: i32) -> Int {
  lower = masks.bitmask_x32(position => @lows[position] <= offset)
  upper = masks.bitmask_x32(position => @lows[32 + position] <= offset)
  lower.count_ones() + upper.count_ones() - 1
}

inline fn Branch.insert(edit self, position: Int, child: Sibling) {
  @lows.copy_items(position, position + 1, branch_size - 1 - position)
  @children.copy_items(position, position + 1, branch_size - 1 - position)
  @lows[position] = child.low
  @children[position] = child.node
}

// A neighbor takes over the child's offsets.
inline fn Branch.remove(edit self, position: Int) {
  @lows.copy_items(position + 1, position, branch_size - 1 - position)
  @children.copy_items(position + 1, position, branch_size - 1 - position)
  @lows[0] = 0
}

// Takes the upper half of a full branch's children, and returns the first one's low too.
fn Branch.split(edit self) -> (i32, Branch) {
  half = branch_size / 2
  var upper = Branch {}
  upper.lows[..half].copy_from(@lows[half..])
  upper.children[..half].copy_from(@children[half..])
  @lows[half..].fill(unused_low)
  (replace(edit upper.lows[0], 0), upper)
}
