// Turns diagrams and formulas into clauses for the solver. There's a variable for each option, and
// one for each of a diagram's nodes, which may be true only if the machine reaches "true" from that
// node. Each part of a formula has one too, which is true just when that part holds.
import ./clauses { Clause, Fact, is_met, is_solution }
import ./diagram { Branch, Diagram, Node }
import ./formula { Formula, Machine }

type Meaning = option(Text) | node(owner: Frozen<Diagram>, at: Size) | part(ProofOnly<Formula>)

pub type Encoding {
  pub readonly clauses: List<Clause> = [],
  meanings: List<Meaning> = [],  // What each variable stands for.
  option_variables: Map<Text, Size> = Map(),

  // The facts that each stand for a whole run of "and"s, such as one variant of a list.
  pub readonly conjunctions: Set<Fact> = Set(),
}
  claim every clause in @clauses {
    every fact in clause { fact.variable < @meanings.size }
  }
  claim every option, variable in @option_variables {
    variable < @meanings.size and @meanings[variable] == :option(option)
  }

pub fn Encoding.new() -> Encoding {
  claim every machine: Machine { result.admits(machine) }

  Encoding {}
}

spec fn Meaning.value(self, machine: Machine) -> Bool {
  match self {
    :option(option) => machine.has(option)
    :node(owner, at) => diagram.outcome(owner.nodes, :node(at), machine)
    :part(part) => part.holds(machine)
  }
}

// The value that a machine gives each variable.
pub spec fn Encoding.values(self, machine: Machine) -> [Bool] {
  @meanings.map(meaning => meaning.value(machine))
}

pub spec fn Encoding.admits(self, machine: Machine) -> Bool {
  is_solution(@clauses, @values(machine))
}

pub fn Encoding.variable_count(self) -> Size { @meanings.size }

// Adds clauses that hold just for the machines that meet a diagram.
pub fn Encoding.add_diagram(edit self, added: Frozen<Diagram>) {
  // No machine is ruled out by mistake.
  claim every machine: Machine {
    if (old self).admits(machine) and added.holds(machine) { @admits(machine) }
  }

  // Options get lower variables than nodes, so that the solver tries leaving them out first.
  @add_options(added.nodes)
  first_node = @meanings.size
  @add_nodes(added)

  for at, node in added.nodes {
    invariant every machine: Machine {
      if (old self).admits(machine) { @admits(machine) }
    }

    prove every machine: Machine {
      diagram.outcome(added.nodes, :node(at), machine)
        == diagram.outcome(added.nodes, node.next(machine), machine)
    }

    is_unused = Fact { variable: first_node + at, value: false }
    is_present = Fact { variable: @option_variables[node.option], value: true }
    @add_clause([is_unused, is_present], node.if_absent, first_node)
    @add_clause([is_unused, is_present.opposite()], node.if_present, first_node)
  }

  @add_clause([], added.root, first_node)
}

// The last variables stand for a diagram's nodes, and each of its options has a variable too.
spec fn Encoding.stands_for(self, added: Frozen<Diagram>, first_node: Size) -> Bool {
  @meanings.size == first_node + added.nodes.size
    and (every at in 0..added.nodes.size { @meanings[first_node + at] == :node(added, at) })
    and (every node in added.nodes { @option_variables.has(node.option) })
}

fn Encoding.add_options(edit self, nodes: [Node]) {
  claim every node in nodes { @option_variables.has(node.option) }
  claim every machine: Machine {
    if (old self).admits(machine) { @admits(machine) }
  }

  for node in nodes { _ = @option_variable(node.option) }
}

// Returns an option's variable, which is added if it's new.
fn Encoding.option_variable(edit self, option: Str) -> Size {
  if @option_variables.get(option) is some(known) { return known }
  variable = @meanings.size
  @add_variable(:option(option))
  @option_variables[option] = variable
  variable
}

fn Encoding.add_nodes(edit self, added: Frozen<Diagram>) {
  proved require every node in added.nodes { @option_variables.has(node.option) }
  claim @stands_for(added, old @meanings.size)
  claim every machine: Machine {
    if (old self).admits(machine) { @admits(machine) }
  }

  for at in 0..added.nodes.size { @add_variable(:node(added, at)) }
}

fn Encoding.add_variable(edit self, take meaning: Meaning) {
  claim identical(self, Encoding { ..old self, meanings: @meanings })
  claim @meanings == old @meanings + [meaning]
  claim every machine: Machine {
    if (old self).admits(machine) { @admits(machine) }
  }

  @meanings.push(meaning)
}

// Adds a clause that says that one of these facts is true, or else the branch leads to "true".
fn Encoding.add_clause(edit self, take facts: Clause, branch: Branch, first_node: Size) {
  proved require every fact in facts { fact.variable < @meanings.size }
  proved require diagram.is_within(branch, @meanings.size - first_node)
  claim identical(self, Encoding { ..old self, clauses: @clauses })
  claim every machine: Machine {
    if (old self).admits(machine)
        and (is_met(facts, @values(machine)) or match branch {
          :answer(answer) => answer
          :node(at) => @meanings[first_node + at].value(machine)
        }) {
      @admits(machine)
    }
  }

  match branch {
    :answer(answer) => if not answer { @clauses.push(facts) }
    :node(at) => @clauses.push(facts + [Fact { variable: first_node + at, value: true }])
  }
}

// Adds clauses that hold just for the machines that meet a formula. They follow its wording, so
// their number grows only with its length.
pub fn Encoding.add_formula(edit self, added: Formula) {
  // No machine is ruled out by mistake.
  claim every machine: Machine {
    if (old self).admits(machine) and added.holds(machine) { @admits(machine) }
  }

  whole = @define(added)
  @clauses.push([whole])
}

// Returns a fact that's true just when a part of a formula holds.
// allow(deep-input): a condition's nesting is limited when it's read.
fn Encoding.define(edit self, part: Formula) -> Fact {
  claim @meanings.size >= old @meanings.size and @meanings[..old @meanings.size] == old @meanings
  claim result.variable < @meanings.size
  claim every machine: Machine { result.is_true(@values(machine)) == part.holds(machine) }
  claim every machine: Machine {
    if (old self).admits(machine) { @admits(machine) }
  }

  match part {
    :option(option) => Fact { variable: @option_variable(option), value: true }
    :negation(inner) => @define(inner).opposite()
    :constant(value) => {
      holds = @add_part(part)
      @clauses.push([if value { holds } else { holds.opposite() }])
      holds
    }
    :both(first, second) | :either(first, second) => {
      left = @define(first)
      right = @define(second)
      holds = @add_part(part)
      if part is :both(_, _) {
        @add_conjunction(holds, left, right)
      } else {
        @add_conjunction(holds.opposite(), left.opposite(), right.opposite())
      }

      holds
    }
  }
}

fn Encoding.add_part(edit self, part: Formula) -> Fact {
  @add_variable(:part(proof_only(part)))
  Fact { variable: @meanings.size - 1, value: true }
}

// Adds clauses that say that `both` is true just when `left` and `right` are.
fn Encoding.add_conjunction(edit self, both: Fact, left: Fact, right: Fact) {
  proved require max(both.variable, max(left.variable, right.variable)) < @meanings.size

  @clauses.push([both.opposite(), left])
  @clauses.push([both.opposite(), right])
  @clauses.push([both, left.opposite(), right.opposite()])

  for inner in [left, right] { _ = @conjunctions.swap_remove(inner) }
  @conjunctions.add(both)
}

// Reads the machine that a solution describes.
pub fn Encoding.machine(self, values: [Bool]) -> Machine {
  var machine = Machine()
  for option, variable in @option_variables {
    if values[variable] { machine.add(option) }
  }

  machine
}
