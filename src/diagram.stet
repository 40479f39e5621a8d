// A formula's normal form, which is a reduced binary decision diagram. It asks about options in
// alphabetical order, and only where the answer matters, so equivalent formulas have the same one.
import ./formula { Formula, Machine }

const max_nodes = 10_000
const max_joins = 100_000  // This bounds the work of building a diagram.

pub data TooComplex {}

// A branch leads to the answer, or to the node that asks the next question.
pub type Branch = answer(Bool) | node(Size)

pub data Node { option: Text, if_absent: Branch, if_present: Branch }

pub type Diagram { pub readonly nodes: List<Node>, pub readonly root: Branch }
  claim is_layered(@nodes) and is_within(@root, @nodes.size)

pub Diagram is Equal

pub spec fn Diagram.holds(self, machine: Machine) -> Bool { outcome(@nodes, @root, machine) }

// The answer that a machine reaches from a branch.
pub spec fn outcome(nodes: [Node], branch: Branch, machine: Machine) -> Bool {
  decreases nodes.size

  match branch {
    :answer(answer) => answer
    :node(at) => at < nodes.size and outcome(nodes[..at], nodes[at].next(machine), machine)
  }
}

pub spec fn Node.next(self, machine: Machine) -> Branch {
  if machine.has(@option) { @if_present } else { @if_absent }
}

pub spec fn is_within(branch: Branch, node_count: Int) -> Bool {
  if branch is :node(at) { at < node_count }
}

// Following a node lowers this, which is why a walk through a diagram ends.
spec fn Branch.rank(self) -> Int {
  if self is :node(at) { at + 1 } else { 0 }
}

// Each node leads only to earlier ones.
pub spec fn is_layered(nodes: [Node]) -> Bool {
  every at, node in nodes {
    is_within(node.if_absent, at) and is_within(node.if_present, at)
  }
}

pub fn Diagram.of(formula: Formula) -> Diagram fails TooComplex {
  claim if succeeds {
    every machine: Machine { result.holds(machine) == formula.holds(machine) }
  }

  var draft = Builder {}
  draft_root = draft.build(formula, true)

  // The draft's nodes are in an order that depends on the wording, and some are no longer used.
  // A copy that's made from the root has neither trace.
  var tidy = Builder {}, copies = Map<Size, Branch>()
  root = tidy.copy_from(draft.nodes, draft_root, edit copies)
  if tidy.nodes.size > max_nodes { fail TooComplex {} }
  Diagram { nodes: tidy.nodes, root }
}

type Operator = both | either
data Join { operator: Operator, left: Branch, right: Branch }

type Builder {
  nodes: List<Node> = [],
  positions: Map<Node, Size> = Map(),
  joins: Map<Join, Branch> = Map(),  // Each join that has been worked out.
}
  claim is_layered(@nodes)
  claim every node, at in @positions { at < @nodes.size and @nodes[at] == node }
  claim every join, joined in @joins { is_join(@nodes, join, joined) }

spec fn is_join(nodes: [Node], join: Join, joined: Branch) -> Bool {
  is_within(join.left, nodes.size)
    and is_within(join.right, nodes.size)
    and is_within(joined, nodes.size)
    and every machine: Machine {
      outcome(nodes, joined, machine) == join.value(nodes, machine)
    }
}

spec fn Join.value(self, nodes: [Node], machine: Machine) -> Bool {
  match @operator {
    :both => outcome(nodes, @left, machine) and outcome(nodes, @right, machine)
    :either => outcome(nodes, @left, machine) or outcome(nodes, @right, machine)
  }
}

// Nodes have only been added, so every earlier branch means what it did.
spec fn extends(nodes: [Node], earlier: [Node]) -> Bool {
  earlier.size <= nodes.size and nodes[..earlier.size] == earlier
}

proof fn growth_keeps_outcomes(nodes: [Node], earlier: [Node], branch: Branch, machine: Machine) {
  about extends(nodes, earlier), outcome(nodes, branch, machine)

  require extends(nodes, earlier), is_within(branch, earlier.size)

  claim outcome(nodes, branch, machine) == outcome(earlier, branch, machine)
}

// Returns a branch whose answer is whether the formula's value is `wanted`.
fn Builder.build(edit self, formula: Formula, wanted: Bool) -> Branch fails TooComplex {
  claim extends(@nodes, old @nodes)
  claim if succeeds { is_within(result, @nodes.size) }
  claim if succeeds {
    every machine: Machine {
      outcome(@nodes, result, machine) == (formula.holds(machine) == wanted)
    }
  }

  match formula {
    :constant(value) => :answer(value == wanted)
    :option(name) => @ask(name, :answer(not wanted), :answer(wanted))
    :negation(inner) => @build(inner, not wanted)
    :both(first, second) | :either(first, second) => {
      left = @build(first, wanted)
      right = @build(second, wanted)
      operator: Operator = if (formula is :both(_, _)) == wanted { :both } else { :either }
      @join(Join { operator, left, right })
    }
  }
}

// allow(deep-input): each call asks about a later option, and a line has room for only so many.
fn Builder.join(edit self, join: Join) -> Branch fails TooComplex {
  proved require is_within(join.left, @nodes.size) and is_within(join.right, @nodes.size)
  claim extends(@nodes, old @nodes)
  claim if succeeds { is_join(@nodes, join, result) }
  claim terminates
  decreases join.left.rank() + join.right.rank()

  Join { operator, left, right } = join
  match (left, right) {
    (:answer(answer), _) => if answer == (operator is :both) { right } else { left }
    (_, :answer(answer)) => if answer == (operator is :both) { left } else { right }
    (:node(left_at), :node(right_at)) => {
      if @joins.get(join) is some(known) { return known }
      option: Text = min(@nodes[left_at].option, @nodes[right_at].option)
      (left_absent, left_present) = split(@nodes, left_at, option)
      (right_absent, right_present) = split(@nodes, right_at, option)
      if_absent = @join(Join { operator, left: left_absent, right: right_absent })
      if_present = @join(Join { operator, left: left_present, right: right_present })

      if @joins.size >= max_joins { fail TooComplex {} }
      joined = @ask(option, if_absent, if_present)
      @joins[join] = joined
      joined
    }
  }
}

// Where a node leads if an option is absent, and if it's present.
fn split(nodes: [Node], at: Size, option: Str) -> (Branch, Branch) {
  proved require is_layered(nodes) and at < nodes.size
  claim is_within(result.0, at + 1) and is_within(result.1, at + 1)
  claim every machine: Machine {
    outcome(nodes, :node(at), machine)
      == outcome(nodes, if machine.has(option) { result.1 } else { result.0 }, machine)
  }

  node = nodes[at]
  if node.option == option { (node.if_absent, node.if_present) } else { (:node(at), :node(at)) }
}

// Returns a branch that asks about an option. It adds a node only if no existing branch will do.
fn Builder.ask(edit self, option: Str, if_absent: Branch, if_present: Branch) -> Branch {
  proved require is_within(if_absent, @nodes.size) and is_within(if_present, @nodes.size)
  claim extends(@nodes, old @nodes) and is_within(result, @nodes.size)
  claim every machine: Machine {
    outcome(@nodes, result, machine)
      == outcome(old @nodes, if machine.has(option) { if_present } else { if_absent }, machine)
  }

  if if_absent == if_present { return if_absent }
  node = Node { option, if_absent, if_present }
  if @positions.get(node) is some(at) { return :node(at) }

  at = @nodes.size
  @positions[node] = at
  @nodes.push(node)
  :node(at)
}

spec fn is_copy(nodes: [Node], copied: Branch, source: [Node], branch: Branch) -> Bool {
  is_within(copied, nodes.size) and every machine: Machine {
    outcome(nodes, copied, machine) == outcome(source, branch, machine)
  }
}

spec fn are_copies(nodes: [Node], copies: Map<Size, Branch>, source: [Node]) -> Bool {
  every at, copied in copies { is_copy(nodes, copied, source, :node(at)) }
}

// `copies` has the copy of each of the source's nodes that has been visited.
// allow(deep-input): a path asks about each option at most once.
fn Builder.copy_from(
  edit self,
  source: [Node],
  branch: Branch,
  edit copies: Map<Size, Branch>,
) -> Branch {
  proved require is_layered(source) and is_within(branch, source.size)
  proved require are_copies(@nodes, copies, source)
  claim extends(@nodes, old @nodes) and are_copies(@nodes, copies, source)
  claim is_copy(@nodes, result, source, branch)
  claim terminates
  decreases branch.rank()

  :node(at) = branch else return branch
  if copies.get(at) is some(known) { return known }
  if_absent = @copy_from(source, source[at].if_absent, edit copies)
  if_present = @copy_from(source, source[at].if_present, edit copies)
  copied = @ask(source[at].option, if_absent, if_present)
  copies[at] = copied
  copied
}
