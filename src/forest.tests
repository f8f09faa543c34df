import random

fn plain_top(parents: [Int?], start: Int) -> Int {
  var at = start
  while parents[at] is some(parent) { at = parent }
  at
}

test "the forest agrees with plain parent pointers" (seed: u64) {
  var rng = random.new(seed), forest = Forest()
  size = rng.between(1, 4 * max_free_walk)
  var parents = List<Int?>.filled(size, none)
  forest.grow_to(size)

  // Random links seldom make a tree that's too deep to walk up, so it starts with a chain.
  for i in 1..rng.between(1, size) {
    forest.link(ObjectRef(i), ObjectRef(i - 1))
    parents[i] = i - 1
  }

  for _ in 0..500 {
    a = rng.below(size)
    b = rng.below(size)
    top = plain_top(parents, a)
    match rng.below(5) {
      0 => {
        forest.cut(ObjectRef(a))
        parents[a] = none
      }
      1 | 2 => if plain_top(parents, b) != top {
        forest.link(ObjectRef(top), ObjectRef(b))
        parents[top] = b
      }
      else => expect forest.top(ObjectRef(a)) == ObjectRef(top)
    }
  }

  // An object's place is used again once it's cut loose, so nothing may be left in its node.
  for i in 0..size { forest.cut(ObjectRef(i)) }
  expect forest.nodes.items.all(node => node == Node {})
}

// Walking up the chain each time would take five billion steps.
test "a long chain is quick to search, as it's cut from the top" {
  size = 100_000
  var forest = Forest()
  forest.grow_to(size)
  for i in 1..size { forest.link(ObjectRef(i), ObjectRef(i - 1)) }
  for i in 0..size {
    forest.cut(ObjectRef(i))
    expect forest.top(ObjectRef(size - 1)) == ObjectRef(i)
  }
}

// For src/memory.tests.
pub fn footprint(forest: Forest) -> Int { forest.nodes.items.size }
