// A formula's normal form, which is a reduced binary decision diagram. It asks about options in
// alphabetical order, and only where the answer matters, so equivalent formulas have the same one.
import ./formula { Formula, Machine }
import ./tree { Tree }

const max_nodes = 10_000
const max_joins = 100_000  // This bounds the work of building a diagram.

pub data TooComplex {}

// A branch leads to the answer, or to the node that asks the next question.
pub type Branch = answer(Bool) | node(Size)

pub data Node { option: Text, if_absent: Branch, if_present: Branch }

pub type Diagram { pub readonly nodes: List<Node>, pub readonly root: Branch }
  claim is_layered(@nodes) and is_within(@root, @nodes.size)

  // It's in normal form, and the root's tree alone decides the order of the nodes.
  claim @nodes.size <= max_nodes and are_normal(trees_of(@nodes), @nodes)
  claim trees_of(@nodes) == @root.tree(trees_of(@nodes)).added_to([])

pub Diagram is Equal

pub spec fn Diagram.holds(self, machine: Machine) -> Bool { outcome(@nodes, @root, machine) }

// The answer that a machine reaches from a branch.
pub spec fn outcome(nodes: [Node], branch: Branch, machine: Machine) -> Bool {
  decreases nodes.size

  match branch {
    :answer(answer) => answer
    :node(at) => at < nodes.size and outcome(nodes[..at], nodes[at].next(machine), machine)
  }
}

pub spec fn Node.next(self, machine: Machine) -> Branch {
  if machine.has(@option) { @if_present } else { @if_absent }
}

pub spec fn is_within(branch: Branch, node_count: Int) -> Bool {
  if branch is :node(at) { at < node_count }
}

// Following a node lowers this, which is why a walk through a diagram ends.
spec fn Branch.rank(self) -> Int {
  if self is :node(at) { at + 1 } else { 0 }
}

// Each node leads only to earlier ones.
pub spec fn is_layered(nodes: [Node]) -> Bool {
  every at, node in nodes {
    is_within(node.if_absent, at) and is_within(node.if_present, at)
  }
}

spec fn Branch.tree(self, trees: [Tree]) -> Tree {
  match self {
    :answer(answer) => :answer(answer)
    :node(at) => trees.get(at) else :answer(false)
  }
}

spec fn Node.tree(self, trees: [Tree]) -> Tree {
  :question(@option, @if_absent.tree(trees), @if_present.tree(trees))
}

// Each node, written out in full.
spec fn trees_of(nodes: [Node]) -> [Tree] {
  claim result.size == nodes.size

  last = nodes.last() else return []
  earlier = trees_of(nodes[..nodes.size - 1])
  earlier + [last.tree(earlier)]
}

// These are the nodes' trees. Each is normal, and no two are the same.
spec fn are_normal(trees: [Tree], nodes: [Node]) -> Bool {
  trees.size == nodes.size
    and (every at, node in nodes { trees[at] == node.tree(trees) and trees[at].is_normal() })
    and (every at in 0..trees.size {
      every earlier in 0..at { trees[earlier] != trees[at] }
    })
}

pub fn Diagram.of(formula: Formula) -> Diagram fails TooComplex {
  claim if succeeds {
    every machine: Machine { result.holds(machine) == formula.holds(machine) }
  }

  var draft = Builder {}
  draft_root = draft.build(formula, true)

  // The draft's nodes are in an order that depends on the wording, and some are no longer used.
  // A copy that's made from the root has neither trace.
  var tidy = Builder {}, copies = Map<Size, Branch>()
  root = tidy.copy_from(draft, draft_root, edit copies)
  if tidy.nodes.size > max_nodes { fail TooComplex {} }
  Diagram { nodes: tidy.nodes, root }
}

type Operator = both | either
data Join { operator: Operator, left: Branch, right: Branch }

type Builder {
  nodes: List<Node> = [],
  positions: Map<Node, Size> = Map(),
  joins: Map<Join, Branch> = Map(),  // Each join that has been worked out.
}
  claim is_layered(@nodes)
  claim every node, at in @positions { at < @nodes.size and @nodes[at] == node }
  claim every join, joined in @joins { is_join(@nodes, join, joined) }
  claim every at, node in @nodes { @positions.get(node) == at }
  claim are_normal(trees_of(@nodes), @nodes)
  claim every join, joined in @joins { keeps_order(@nodes, join, joined) }

spec fn Branch.starts_after(self, nodes: [Node], earlier: Str) -> Bool {
  if self is :node(at) { at < nodes.size and earlier < nodes[at].option }
}

// A join asks about nothing that comes before all that its two sides ask about.
spec fn keeps_order(nodes: [Node], join: Join, joined: Branch) -> Bool {
  every earlier: Text {
    if join.left.starts_after(nodes, earlier) and join.right.starts_after(nodes, earlier) {
      joined.starts_after(nodes, earlier)
    }
  }
}

spec fn is_join(nodes: [Node], join: Join, joined: Branch) -> Bool {
  is_within(join.left, nodes.size)
    and is_within(join.right, nodes.size)
    and is_within(joined, nodes.size)
    and every machine: Machine {
      outcome(nodes, joined, machine) == join.value(nodes, machine)
    }
}

spec fn Join.value(self, nodes: [Node], machine: Machine) -> Bool {
  match @operator {
    :both => outcome(nodes, @left, machine) and outcome(nodes, @right, machine)
    :either => outcome(nodes, @left, machine) or outcome(nodes, @right, machine)
  }
}

// Nodes have only been added, so every earlier branch means what it did.
spec fn extends(nodes: [Node], earlier: [Node]) -> Bool {
  earlier.size <= nodes.size and nodes[..earlier.size] == earlier
}

proof fn growth_keeps_outcomes(nodes: [Node], earlier: [Node], branch: Branch, machine: Machine) {
  about extends(nodes, earlier), outcome(nodes, branch, machine)

  require extends(nodes, earlier), is_within(branch, earlier.size)

  claim outcome(nodes, branch, machine) == outcome(earlier, branch, machine)
}

// Returns a branch whose answer is whether the formula's value is `wanted`.
fn Builder.build(edit self, formula: Formula, wanted: Bool) -> Branch fails TooComplex {
  claim extends(@nodes, old @nodes)
  claim if succeeds { is_within(result, @nodes.size) }
  claim if succeeds {
    every machine: Machine {
      outcome(@nodes, result, machine) == (formula.holds(machine) == wanted)
    }
  }

  match formula {
    :constant(value) => :answer(value == wanted)
    :option(name) => @ask(name, :answer(not wanted), :answer(wanted))
    :negation(inner) => @build(inner, not wanted)
    :both(first, second) | :either(first, second) => {
      left = @build(first, wanted)
      right = @build(second, wanted)
      operator: Operator = if (formula is :both(_, _)) == wanted { :both } else { :either }
      @join(Join { operator, left, right })
    }
  }
}

// allow(deep-input): each call asks about a later option, and a line has room for only so many.
fn Builder.join(edit self, join: Join) -> Branch fails TooComplex {
  proved require is_within(join.left, @nodes.size) and is_within(join.right, @nodes.size)
  claim extends(@nodes, old @nodes)
  claim if succeeds { is_join(@nodes, join, result) }
  claim if succeeds { keeps_order(@nodes, join, result) }
  claim terminates
  decreases join.left.rank() + join.right.rank()

  Join { operator, left, right } = join
  match (left, right) {
    (:answer(answer), _) => if answer == (operator is :both) { right } else { left }
    (_, :answer(answer)) => if answer == (operator is :both) { left } else { right }
    (:node(left_at), :node(right_at)) => {
      if @joins.get(join) is some(known) { return known }
      option: Text = min(@nodes[left_at].option, @nodes[right_at].option)
      (left_absent, left_present) = split(@nodes, left_at, option)
      (right_absent, right_present) = split(@nodes, right_at, option)
      if_absent = @join(Join { operator, left: left_absent, right: right_absent })
      if_present = @join(Join { operator, left: left_present, right: right_present })

      if @joins.size >= max_joins { fail TooComplex {} }
      joined = @ask(option, if_absent, if_present)
      @joins[join] = joined
      joined
    }
  }
}

// Where a node leads if an option is absent, and if it's present.
fn split(nodes: [Node], at: Size, option: Str) -> (Branch, Branch) {
  proved require is_layered(nodes) and at < nodes.size
  claim is_within(result.0, at + 1) and is_within(result.1, at + 1)
  claim every machine: Machine {
    outcome(nodes, :node(at), machine)
      == outcome(nodes, if machine.has(option) { result.1 } else { result.0 }, machine)
  }

  node = nodes[at]
  if node.option == option { (node.if_absent, node.if_present) } else { (:node(at), :node(at)) }
}

// Returns a branch that asks about an option. It adds a node only if no existing branch will do.
fn Builder.ask(edit self, option: Str, if_absent: Branch, if_present: Branch) -> Branch {
  proved require is_within(if_absent, @nodes.size) and is_within(if_present, @nodes.size)
  proved require if_absent.starts_after(@nodes, option) and if_present.starts_after(@nodes, option)
  claim extends(@nodes, old @nodes) and is_within(result, @nodes.size)
  claim if if_absent == if_present {
    result == if_absent and trees_of(@nodes) == trees_of(old @nodes)
  } else {
    result is :node(at)
      and @nodes[at] == Node { option, if_absent, if_present }
      and trees_of(@nodes)[at] == :question(
        option,
        if_absent.tree(trees_of(old @nodes)),
        if_present.tree(trees_of(old @nodes)),
      )
      and trees_of(@nodes)
        == if trees_of(old @nodes).has(trees_of(@nodes)[at]) {
          trees_of(old @nodes)
        } else {
          trees_of(old @nodes) + [trees_of(@nodes)[at]]
        }
  }

  claim every machine: Machine {
    outcome(@nodes, result, machine)
      == outcome(old @nodes, if machine.has(option) { if_present } else { if_absent }, machine)
  }

  if if_absent == if_present { return if_absent }
  node = Node { option, if_absent, if_present }
  if @positions.get(node) is some(at) { return :node(at) }

  at = @nodes.size
  @positions[node] = at
  @nodes.push(node)
  :node(at)
}

spec fn is_copy(nodes: [Node], copied: Branch, source: [Node], branch: Branch) -> Bool {
  is_within(copied, nodes.size) and every machine: Machine {
    outcome(nodes, copied, machine) == outcome(source, branch, machine)
  }
}

spec fn are_copies(nodes: [Node], copies: Map<Size, Branch>, source: [Node]) -> Bool {
  every at, copied in copies { is_copy(nodes, copied, source, :node(at)) }
}

spec fn have_same_trees(copies: Map<Size, Branch>, builder: Builder, source: Builder) -> Bool {
  every at, copied in copies {
    copied.tree(trees_of(builder.nodes)) == trees_of(source.nodes).get(at)
  }
}

// `copies` has the copy of each of the source's nodes that has been visited.
// allow(deep-input): a path asks about each option at most once.
fn Builder.copy_from(
  edit self,
  source: Builder,
  branch: Branch,
  edit copies: Map<Size, Branch>,
) -> Branch {
  proved require is_within(branch, source.nodes.size)
  proved require are_copies(@nodes, copies, source.nodes)
  proved require have_same_trees(copies, self, source)
  claim extends(@nodes, old @nodes) and are_copies(@nodes, copies, source.nodes)
  claim is_copy(@nodes, result, source.nodes, branch)
  claim trees_of(old @nodes).is_prefix_of(trees_of(@nodes))
    and have_same_trees(copies, self, source)
  claim result.tree(trees_of(@nodes)) == branch.tree(trees_of(source.nodes))
  claim trees_of(@nodes) == branch.tree(trees_of(source.nodes)).added_to(trees_of(old @nodes))
  claim terminates
  decreases branch.rank()

  :node(at) = branch else return branch
  if copies.get(at) is some(known) { return known }
  if_absent = @copy_from(source, source.nodes[at].if_absent, edit copies)
  if_present = @copy_from(source, source.nodes[at].if_present, edit copies)
  copied = @ask(source.nodes[at].option, if_absent, if_present)
  copies[at] = copied
  copied
}

// ## There's one diagram for each meaning

pub proof fn equivalent_diagrams_are_identical(one: Diagram, other: Diagram) {
  require every machine: Machine { one.holds(machine) == other.holds(machine) }
  claim identical(one, other)

  one_tree = one.root.tree(trees_of(one.nodes))
  other_tree = other.root.tree(trees_of(other.nodes))

  // If their trees differed, this machine would tell them apart.
  if one_tree != other_tree {
    tree.normal_trees_differ(one_tree, other_tree)
    options = tree.difference(one_tree, other_tree)
    names = (one.nodes + other.nodes).map(node => node.option).filter(name => options.has(name))
    prove names.size <= 2 * max_nodes
    machine = machine_with(names)
    prove every node in one.nodes + other.nodes {
      machine.has(node.option) == options.has(node.option)
    }

    tree_gives_outcome(one.nodes, one.root, machine, options)
    tree_gives_outcome(other.nodes, other.root, machine, options)
    prove one.holds(machine) != other.holds(machine)
  }

  // The same root gives the same trees in the same order, and so the same nodes.
  prove trees_of(one.nodes) == trees_of(other.nodes)
  prove every at, node in one.nodes { node == other.nodes[at] }
}

// A Set can fill up, so a proof can only build one whose size has a limit.
spec fn machine_with(names: [Text]) -> Machine {
  claim if names.size <= 2 * max_nodes {
    result.size <= names.size and every name: Text { result.has(name) == names.has(name) }
  }

  if names.is_empty() or names.size > 2 * max_nodes { return Machine() }
  var machine = machine_with(names[1..])
  machine.add(names[0])
  machine
}

proof fn tree_gives_outcome(nodes: [Node], branch: Branch, machine: Machine, options: [Text]) {
  require is_layered(nodes), are_normal(trees_of(nodes), nodes), is_within(branch, nodes.size)
  require every node in nodes { machine.has(node.option) == options.has(node.option) }
  claim branch.tree(trees_of(nodes)).holds(options) == outcome(nodes, branch, machine)
  decreases branch.rank()

  if branch is :node(at) {
    tree_gives_outcome(nodes, nodes[at].next(machine), machine, options)
  }
}
