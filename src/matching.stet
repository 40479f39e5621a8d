// Decides whether a buildable machine meets some conditions.
import ./clauses
import ./condition { Condition }
import ./diagram
import ./encoding { Encoding }
import ./formula { Formula, Machine }
import ./solver

pub type Verdict = example(Machine) | impossible | undecided

// The machines that meet all of some conditions, such as the ones that can be built.
pub type MachineSet { pub readonly conditions: List<Condition>, encoding: Encoding }
  claim every machine: Machine {
    if meets_all(@conditions, machine) { @encoding.admits(machine) }
  }

pub spec fn meets_all(conditions: [Condition], machine: Machine) -> Bool {
  every condition in conditions { condition.formula.holds(machine) }
}

pub fn MachineSet.of(conditions: [Condition]) -> MachineSet {
  claim result.conditions == conditions

  var machines = MachineSet { conditions: [], encoding: Encoding() }
  for condition in conditions { machines.narrow(condition) }
  machines
}

pub fn MachineSet.narrow(edit self, condition: Condition) {
  claim @conditions == old @conditions + [condition]

  if condition.variant_list is some(list) {
    @encoding.add_formula(list)
  } else if condition.diagram is some(normal_form) {
    @encoding.add_diagram(normal_form)
  } else {
    @encoding.add_formula(condition.formula)
  }

  @conditions.push(condition)
}

// The solver sees a condition's wording only if it has no normal form. Even then, the wording can
// change only the choice of example, and whether the allowance is enough.
pub fn MachineSet.find_example(self, allowance: Size) -> Verdict {
  claim if result is :example(machine) { meets_all(@conditions, machine) }
  claim if result is :impossible {
    every machine: Machine { not meets_all(@conditions, machine) }
  }

  verdict = search(@encoding, allowance)
  if verdict is :example(machine)
      and not @conditions.all(condition => condition.formula.holds(machine)) {
    panic("the solver's example breaks a condition")
  }

  verdict
}

// An example is left for the caller to check.
fn search(encoding: Encoding, allowance: Size) -> Verdict {
  claim if result is :impossible {
    every machine: Machine { not encoding.admits(machine) }
  }

  trials = encoding.conjunctions.keys()
  match solver.solve(encoding.clauses, encoding.variable_count(), allowance, trials) {
    :solved(values) => :example(encoding.machine(values))
    :refuted(steps) => {
      if not clauses.is_refutation(encoding.clauses, steps) {
        panic("the solver's refutation has a gap")
      }

      :impossible
    }
    :out_of_allowance => :undecided
  }
}

// Returns whether two conditions are true of just the same machines, or false if the allowance runs
// out before that's known.
pub fn are_equivalent(one: Condition, other: Condition, allowance: Size) -> Bool {
  claim if result { one.formula.is_equivalent(other.formula) }
  claim if one.formula == other.formula or is_rewording(one, other) { result }

  if one.diagram is some(normal_form) and other.diagram is some(other_normal_form) {
    prove if one.formula.is_equivalent(other.formula) { normal_form == other_normal_form } by {
      diagram.equivalent_diagrams_are_identical(normal_form, other_normal_form)
    }

    return normal_form == other_normal_form
  }

  one.formula == other.formula
    or (implies(one.formula, other.formula, allowance)
      and implies(other.formula, one.formula, allowance))
}

fn implies(one: Formula, other: Formula, allowance: Size) -> Bool {
  claim every machine: Machine {
    if result and one.holds(machine) { other.holds(machine) }
  }

  var exceptions = Encoding()
  exceptions.add_formula(one)
  exceptions.add_formula(:negation(other))
  search(exceptions, allowance) is :impossible
}

// Decides whether a passage could be in a manual. `buildable` is made of the option rules.
pub fn judge(
  buildable: MachineSet,
  passage: Condition,
  subscription: Condition,
  allowance: Size,
) -> Verdict {
  // **Examples.** An example satisfies the passage's condition, the subscription and every rule.
  claim if result is :example(machine) {
    passage.formula.holds(machine)
      and subscription.formula.holds(machine)
      and meets_all(buildable.conditions, machine)
  }

  // **No misses.** A passage is never ruled out if a buildable machine meets both conditions.
  claim every machine: Machine {
    if passage.formula.holds(machine)
        and subscription.formula.holds(machine)
        and meets_all(buildable.conditions, machine) {
      result is not :impossible
    }
  }

  var machines = buildable
  machines.narrow(passage)
  machines.narrow(subscription)
  machines.find_example(allowance)
}

// Of two equivalent conditions, one is never ruled out where the other has an example.
pub proof fn equivalent_conditions_agree(
  buildable: MachineSet,
  one: Condition,
  other: Condition,
  subscription: Condition,
  allowance: Size,
) {
  require one.formula.is_equivalent(other.formula)
  claim if judge(buildable, one, subscription, allowance) returns :example(_) {
    if judge(buildable, other, subscription, allowance) returns verdict {
      verdict is not :impossible
    }
  }
}

// If both have a normal form, even the example is the same, and so is whether the solver gives up.
pub proof fn wording_is_ignored(
  buildable: MachineSet,
  passage: Condition,
  reworded_passage: Condition,
  subscription: Condition,
  reworded_subscription: Condition,
  allowance: Size,
) {
  require is_rewording(passage, reworded_passage), is_rewording(subscription, reworded_subscription)
  require passage.has_own_variant_list(), reworded_passage.has_own_variant_list()
  require subscription.has_own_variant_list(), reworded_subscription.has_own_variant_list()
  claim if judge(buildable, passage, subscription, allowance) returns verdict {
    if judge(buildable, reworded_passage, reworded_subscription, allowance) returns other {
      identical(verdict, other)
    }
  }

  if passage.diagram is some(one) and reworded_passage.diagram is some(other) {
    diagram.equivalent_diagrams_are_identical(one, other)
  }

  if subscription.diagram is some(one) and reworded_subscription.diagram is some(other) {
    diagram.equivalent_diagrams_are_identical(one, other)
  }
}

// They're the same condition, or are equivalent and both have a normal form.
pub spec fn is_rewording(one: Condition, other: Condition) -> Bool {
  identical(one, other)
    or (one.diagram is not none
      and other.diagram is not none
      and one.formula.is_equivalent(other.formula))
}
