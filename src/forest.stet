// A forest of objects, whose trees can be linked and cut, and which finds the top of any object's
// tree. Each of those takes logarithmic time (amortized), however deep the trees are.
//
// It's Sleator and Tarjan's link-cut tree. Each tree is split into paths, and each path is kept as
// a splay tree, with the objects that are nearer the top on the left.
import ./heap { ObjectRef }

// Splaying costs more than a walk of this many steps, and only a longer walk needs paying for.
const max_free_walk = 24

type Node {
  left: ObjectRef? = none,
  right: ObjectRef? = none,

  // Its parent in the splay tree. At a splay tree's root, it's the object that the path hangs from.
  up: ObjectRef? = none,
  is_top: Bool = true,
}

pub type Forest { nodes: SideTable<ObjectRef, Node> = SideTable.new() }

pub fn Forest.new() -> Forest { Forest {} }

// Makes room for this many objects. Each new one is a tree by itself.
pub fn Forest.grow_to(edit self, size: Size) { @nodes.items.grow_to(size, Node {}) }

pub fn Forest.is_top(self, object: ObjectRef) -> Bool { @nodes[object].is_top }

pub fn Forest.top(edit self, object: ObjectRef) -> ObjectRef {
  var near = object
  for _ in 0..max_free_walk {
    if @nodes[near].is_top { return near }
    near = @nodes[near].up else break
  }

  @expose(object)
  var top = object
  while @nodes[top].left is some(left) { top = left }
  @splay(top)  // This pays for the walk.
  top
}

// Hangs a tree from an object in another tree.
pub fn Forest.link(edit self, child: ObjectRef, parent: ObjectRef) {
  require @nodes[child].is_top

  @expose(parent)  // The time bound needs this, though the answers don't.
  @splay(child)
  @nodes[child].up = parent
  @nodes[child].is_top = false
}

// Makes an object the top of its own tree, which has all that was below it.
pub fn Forest.cut(edit self, object: ObjectRef) {
  if @nodes[object].is_top { return }
  @splay(object)
  edit node = @nodes[object]
  node.is_top = true
  hangs_from = node.up.take()
  if node.left.take() is some(above) { @nodes[above].up = hangs_from }
}

// Makes the way from the top down to an object into one path, with the object at its splay root.
fn Forest.expose(edit self, object: ObjectRef) {
  @splay(object)
  while @nodes[object].up is some(above) {
    @splay(above)
    @nodes[above].right = object
    @rotate(object, above)
  }
}

// Moves an object to the root of its splay tree.
fn Forest.splay(edit self, object: ObjectRef) {
  while @splay_parent(object) is some(parent) {
    grandparent = @splay_parent(parent) else return @rotate(object, parent)
    if (@nodes[parent].left == object) == (@nodes[grandparent].left == parent) {
      @rotate(parent, grandparent)
      @rotate(object, parent)
    } else {
      @rotate(object, parent)
      @rotate(object, grandparent)
    }
  }
}

fn Forest.splay_parent(self, object: ObjectRef) -> ObjectRef? {
  up = try @nodes[object].up
  if @nodes[up].left == object or @nodes[up].right == object { up } else { none }
}

// Swaps a child with its parent in their splay tree, and keeps the order of the path.
fn Forest.rotate(edit self, child: ObjectRef, parent: ObjectRef) {
  up = @nodes[parent].up
  if up is some(above) {
    edit node = @nodes[above]
    if node.left == parent { node.left = child } else if node.right == parent { node.right = child }
  }

  var middle: ObjectRef? = none
  if @nodes[parent].left == child {
    middle = replace(edit @nodes[child].right, parent)
    @nodes[parent].left = middle
  } else {
    middle = replace(edit @nodes[child].left, parent)
    @nodes[parent].right = middle
  }

  if middle is some(moved) { @nodes[moved].up = parent }
  @nodes[parent].up = child
  @nodes[child].up = up
}
