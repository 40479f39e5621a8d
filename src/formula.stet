// What a condition says about a machine. Every claim about matching rests on `Formula.holds`.

// The options that a machine has. It has no others.
pub type Machine = Set<Text>

pub type Formula =
  | constant(Bool)
  | option(Text)
  | negation(Formula)
  | both(Formula, Formula)
  | either(Formula, Formula)

pub fn Formula.holds(self, machine: Machine) -> Bool {
  match self {
    :constant(value) => value
    :option(name) => machine.has(name)
    :negation(inner) => not inner.holds(machine)
    :both(left, right) => left.holds(machine) and right.holds(machine)
    :either(left, right) => left.holds(machine) or right.holds(machine)
  }
}

// They're true of just the same machines, buildable or not.
pub spec fn Formula.is_equivalent(self, other: Formula) -> Bool {
  every machine: Machine { @holds(machine) == other.holds(machine) }
}

// How many times it names an option or a constant.
pub fn Formula.term_count(self) -> Int {
  match self {
    :constant(_) | :option(_) => 1
    :negation(inner) => inner.term_count()
    :both(left, right) | :either(left, right) => left.term_count() + right.term_count()
  }
}
