// B+ trees of byte ranges that don't overlap, with one pool of nodes for all of them.
//
// A node is searched by comparing all of its keys at once, so a leaf needn't be sorted, and a range
// comes and goes without moving any other. Each leaf covers a stretch of offsets, and a range that
// crosses from one stretch to another is stored as a piece in each. A node is freed when it's
// empty.

import masks
import ./slab { Slot }

// Offsets are narrow, so that a vector has room for many.
pub const offset_limit = 1 << 30

pub data Piece { start: i32, end: i32, owner: Slot }

// The slot that holds some of the bytes that were asked for.
pub data Taken { owner: Slot }

// The root is a leaf if the height is 0.
pub data Tree { root: u32, height: u32 }

const leaf_size = 32
const branch_size = 64
const unused_low: i32 = offset_limit

// A lane is unused if its end is 0.
type Leaf {
  starts: [i32; leaf_size] = [0; leaf_size],
  ends: [i32; leaf_size] = [0; leaf_size],
  owners: [Slot; leaf_size] = [0; leaf_size],
}

// Each child covers the offsets from its low up to the next one's. The first low is always 0, and
// the last is always unused.
type Branch {
  lows: [i32; branch_size] = [unused_low; branch_size],
  children: [u32; branch_size] = [0; branch_size],
}

// The upper half of a node that has been split.
data Sibling { low: i32, node: u32 }

type Pool<T: Plain> { nodes: List<T> = [], vacant: List<u32> = [] }

pub type Forest { leaves: Pool<Leaf> = Pool {}, branches: Pool<Branch> = Pool {} }

pub fn Forest.new() -> Forest { Forest {} }

// Returns a tree of a few pieces. It's freed when the last piece in it is released.
pub fn Forest.plant(edit self, pieces: [Piece]) -> Tree {
  require pieces.size <= leaf_size

  var leaf = Leaf {}
  for lane, piece in pieces { leaf.put(lane, piece) }
  Tree { root: @leaves.add(leaf), height: 0 }
}

// Holds as much of the top of `wanted` as one leaf covers, and returns where that piece starts. If
// any of it is taken, it fails with the owner of the last byte that is.
pub inline fn Forest.hold(edit self, edit tree: Tree, wanted: Piece) -> i32 fails Taken {
  loop {
    (node, low) = @find_leaf(tree, wanted.end - 1)
    edit leaf = @leaves.nodes[node]
    if leaf.overlaps(wanted) != 0 { fail Taken { owner: leaf.last_owner(wanted) } }
    unused = leaf.ending_at(0)
    if unused != 0 {
      start = max(wanted.start, low)
      leaf.put(unused.trailing_zeros(), Piece { ..wanted, start })
      return start
    }

    tree = @split(tree, wanted.end - 1)
  }
}

// Releases the piece that ends at `end`. Returns where it started, and the tree if any is left.
pub inline fn Forest.release(edit self, tree: Tree, end: i32) -> (i32, Tree?) {
  (node, _) = @find_leaf(tree, end - 1)
  edit leaf = @leaves.nodes[node]
  found = leaf.ending_at(end)
  is_last = (found | leaf.ending_at(0)) == u32.max_value()
  lane = found.trailing_zeros()
  start = leaf.starts[lane]
  leaf.ends[lane] = 0
  (start, if is_last { @prune(tree, end - 1) } else { tree })
}

// Returns the leaf that covers `offset`, and the least offset that it covers.
inline fn Forest.find_leaf(self, tree: Tree, offset: i32) -> (u32, i32) {
  var node = tree.root, low = i32(0)
  for _ in 0..tree.height {
    branch = @branches.nodes[node]
    position = branch.position_of(offset)
    low = max(low, branch.lows[position])
    node = branch.children[position]
  }

  (node, low)
}

// Splits the leaf that covers `offset`, and each branch above it that fills up as a result.
fn Forest.split(edit self, tree: Tree, offset: i32) -> Tree {
  sibling = @split_below(tree, offset) else return tree
  var root = Branch {}
  root.insert(0, Sibling { low: 0, node: tree.root })
  root.insert(1, sibling)
  Tree { root: @branches.add(root), height: tree.height + 1 }
}

simd fn Forest.split_below(edit self, tree: Tree, offset: i32) -> Sibling? {
  decreases tree.height

  if tree.height == 0 {
    (low, upper) = @leaves.nodes[tree.root].split()
    return Sibling { low, node: @leaves.add(upper) }
  }

  position = @branches.nodes[tree.root].position_of(offset)
  sibling = try @split_below(@subtree(tree, position), offset)
  edit branch = @branches.nodes[tree.root]
  branch.insert(position + 1, sibling)
  if branch.lows[branch_size - 1] == unused_low { return none }
  (low, upper) = branch.split()
  Sibling { low, node: @branches.add(upper) }
}

// Frees the empty leaf that covers `offset`, and returns what's left of the tree.
fn Forest.prune(edit self, tree: Tree, offset: i32) -> Tree? {
  if @prune_below(tree, offset) { return none }
  var rest = tree
  while rest.height > 0 and @branches.nodes[rest.root].lows[1] == unused_low {
    decreases rest.height

    @branches.vacant.push(rest.root)
    rest = @subtree(rest, 0)
  }

  rest
}

// Returns whether the whole of this tree has been freed.
simd fn Forest.prune_below(edit self, tree: Tree, offset: i32) -> Bool {
  decreases tree.height

  if tree.height == 0 {
    @leaves.vacant.push(tree.root)
    return true
  }

  position = @branches.nodes[tree.root].position_of(offset)
  if not @prune_below(@subtree(tree, position), offset) { return false }
  edit branch = @branches.nodes[tree.root]
  if branch.lows[1] != unused_low {
    branch.remove(position)
    return false
  }

  @branches.vacant.push(tree.root)
  true
}

inline fn Forest.subtree(self, tree: Tree, position: Int) -> Tree {
  Tree { root: @branches.nodes[tree.root].children[position], height: tree.height - 1 }
}

inline fn Pool.add(edit self, node: T) -> u32 {
  if @vacant.pop() is some(number) {
    @nodes[number] = node
    return number
  }

  @nodes.push(node)
  u32(@nodes.size - 1)
}

inline fn Leaf.put(edit self, lane: Int, piece: Piece) {
  @starts[lane] = piece.start
  @ends[lane] = piece.end
  @owners[lane] = piece.owner
}

inline fn Leaf.overlaps(self, piece: Piece) -> u32 {
  masks.bitmask_x32(lane => (@starts[lane] < piece.end) & (@ends[lane] > piece.start))
}

inline fn Leaf.ending_at(self, end: i32) -> u32 { masks.bitmask_x32(lane => @ends[lane] == end) }

fn Leaf.last_owner(self, piece: Piece) -> Slot {
  var last = Piece { start: 0, end: 0, owner: 0 }
  for lane in 0..leaf_size {
    if @starts[lane] < piece.end and @ends[lane] > last.end {
      last = Piece { start: @starts[lane], end: @ends[lane], owner: @owners[lane] }
    }
  }

  last.owner
}

// Takes the upper half of a full leaf's pieces, and returns the least of their starts too.
inline fn Leaf.split(edit self) -> (i32, Leaf) {
  var ranks = [i32(0); leaf_size]
  for other in @starts {
    for lane in 0..leaf_size {
      ranks[lane] +%= if other < @starts[lane] { 1 } else { 0 }
    }
  }

  low = @starts[masks.bitmask_x32(lane => ranks[lane] == leaf_size / 2).trailing_zeros()]
  var upper = copy self
  for lane in 0..leaf_size {
    upper.ends[lane] = if @starts[lane] < low { 0 } else { @ends[lane] }
  }

  for lane in 0..leaf_size {
    @ends[lane] = if @starts[lane] < low { @ends[lane] } else { 0 }
  }

  (low, upper)
}

inline fn Branch.position_of(self, offset: i32) -> Int {
  masks.bitmask_x64(position => @lows[position] > offset).trailing_zeros() - 1
}

inline fn Branch.insert(edit self, position: Int, child: Sibling) {
  @lows.copy_items(position, position + 1, branch_size - 1 - position)
  @children.copy_items(position, position + 1, branch_size - 1 - position)
  @lows[position] = child.low
  @children[position] = child.node
}

// A neighbor takes over the child's offsets.
inline fn Branch.remove(edit self, position: Int) {
  @lows.copy_items(position + 1, position, branch_size - 1 - position)
  @children.copy_items(position + 1, position, branch_size - 1 - position)
  @lows[0] = 0
}

// Takes the upper half of a full branch's children, and returns the first one's low too.
fn Branch.split(edit self) -> (i32, Branch) {
  half = branch_size / 2
  var upper = Branch {}
  upper.lows[..half].copy_from(@lows[half..])
  upper.children[..half].copy_from(@children[half..])
  @lows[half..].fill(unused_low)
  (replace(edit upper.lows[0], 0), upper)
}
