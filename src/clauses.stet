// Clauses, which are what the solver works on, and a check of its argument that some have no
// solution. The check is proved, so the solver doesn't have to be.

// Says that a variable has a value.
pub data Fact { variable: Size, value: Bool }

pub fn Fact.opposite(self) -> Fact { Fact { variable: @variable, value: not @value } }

// At least one of a clause's facts has to be true.
pub type Clause = List<Fact>

// A step of a refutation. It names clauses by position, and a learned one takes the next position.
pub type Step =
  // The facts that are known so far rule out all but one of this clause's, which is then known too.
  // If they rule out all of them, the refutation is complete.
  | forced(clause: Size)
  // If this clause were false, each reason in turn would force a fact, until one was ruled out.
  | learned(clause: Clause, reasons: List<Size>)

// A variable that's past the end of `values` is false.
pub spec fn Fact.is_true(self, values: [Bool]) -> Bool {
  (@variable < values.size and values[@variable]) == @value
}

pub spec fn is_met(clause: [Fact], values: [Bool]) -> Bool {
  any fact in clause { fact.is_true(values) }
}

pub spec fn is_solution(clauses: [Clause], values: [Bool]) -> Bool {
  every clause in clauses { is_met(clause, values) }
}

spec fn are_true(facts: Set<Fact>, values: [Bool]) -> Bool {
  every fact in facts { fact.is_true(values) }
}

// Returns whether the steps show that the clauses have no solution.
pub fn is_refutation(clauses: [Clause], steps: [Step]) -> Bool {
  claim if result {
    every values: List<Bool> { not is_solution(clauses, values) }
  }

  var implied = copy clauses, known = Set<Fact>()
  for step in steps {
    invariant every values: List<Bool> {
      if is_solution(clauses, values) { is_solution(implied, values) and are_true(known, values) }
    }

    match step {
      :forced(at) => match infer(implied.get(at) else return false, known, Set()) {
        :contradiction => return true
        :fact(fact) => known.add(fact)
        :nothing => return false
      }
      :learned(clause, reasons) => {
        if not follows(clause, reasons, implied, known) { return false }
        implied.push(clause)
      }
    }
  }

  false
}

fn follows(clause: [Fact], reasons: [Size], clauses: [Clause], known: Set<Fact>) -> Bool {
  claim every values: List<Bool> {
    if result and is_solution(clauses, values) and are_true(known, values) {
      is_met(clause, values)
    }
  }

  var supposed = Set<Fact>()
  for fact in clause { supposed.add(fact.opposite()) }

  for reason in reasons {
    invariant every values: List<Bool> {
      if is_solution(clauses, values) and are_true(known, values) {
        is_met(clause, values) or are_true(supposed, values)
      }
    }

    match infer(clauses.get(reason) else return false, known, supposed) {
      :contradiction => return true
      :fact(fact) => supposed.add(fact)
      :nothing => return false
    }
  }

  false
}

type Inference = contradiction | fact(Fact) | nothing

// What a clause forces, if the facts in both sets are true.
fn infer(clause: [Fact], known: Set<Fact>, supposed: Set<Fact>) -> Inference {
  claim every values: List<Bool> {
    if is_met(clause, values) and are_true(known, values) and are_true(supposed, values) {
      match result {
        :contradiction => false
        :fact(fact) => fact.is_true(values)
        :nothing => true
      }
    }
  }

  var possible: Fact? = none
  for at, fact in clause {
    invariant every earlier in clause[..at] {
      known.has(earlier.opposite()) or supposed.has(earlier.opposite()) or possible == earlier
    }

    if known.has(fact.opposite()) or supposed.has(fact.opposite()) { continue }
    if possible is not none { return :nothing }
    possible = fact
  }

  if possible is some(fact) { :fact(fact) } else { :contradiction }
}
