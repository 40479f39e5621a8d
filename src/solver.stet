// A small satisfiability solver, which learns a clause from each conflict. Nothing here is proved,
// so each answer comes with evidence for the caller to check.
import ./clauses { Clause, Fact, Step }

pub type Answer = solved(values: List<Bool>) | refuted(steps: List<Step>) | out_of_allowance

// `allowance` is about how many facts the solver may look at. It doesn't depend on a clock, so the
// same clauses always get the same answer. Where the solver is free to choose, it chooses false,
// beginning with the lowest variable.
//
// Each conflict can undo all of those choices, which is a slow way to rule out the variants of a
// long list. So after the first one, each of `trials` is tried by itself, from the last to the
// first, until a quarter of the allowance is spent.
pub fn solve(
  clauses: [Clause],
  variable_count: Size,
  allowance: Size,
  trials: [Fact] = [],
) -> Answer {
  var search = Search(variable_count), untried = trials.size
  for clause in clauses {
    at = search.add_clause(clause)
    if clause.size < 2 and not search.settle(at) { return search.refute(at) }
  }

  loop {
    conflict = search.propagate()
    if conflict is some(at) and search.decisions.is_empty() { return search.refute(at) }
    if conflict is none and search.trail.size == variable_count {
      return :solved(search.variables.map(variable => variable.value == true))
    }

    if search.work >= allowance { return :out_of_allowance }
    if conflict is some(at) {
      search.learn(at)
    } else if untried > 0 and search.conflicts > 0 and search.work < allowance / 4 {
      untried -= 1
      search.try_alone(trials[untried])
    } else {
      search.decide()
    }
  }
}

type Variable {
  value: Bool? = none,
  level: Size = 0,          // How many decisions had been made when it got its value.
  reason: Size? = none,     // The clause that forced its value, unless that was a decision.
  last_conflict: Size = 0,  // The number of the latest conflict that it had a part in.
}

data Candidate { last_conflict: Size, variable: Size }

// The variables of recent conflicts are decided first.
fn is_more_urgent(one: Candidate, other: Candidate) -> Bool {
  (other.last_conflict, one.variable) < (one.last_conflict, other.variable)
}

type Search {
  variables: List<Variable>,
  clauses: List<Clause> = [],

  // For each fact, the clauses that have it as one of their first two. A clause needs no attention
  // until one of those is false.
  watchers: List<List<Size>>,

  trail: List<Fact> = [],      // The facts that are true, in the order that they became so.
  propagated: Size = 0,        // How many of those have had their consequences drawn.
  decisions: List<Size> = [],  // Where each decision is on the trail.

  // Has every variable without a value, and may have others.
  candidates: Heap<Candidate> = Heap(),
  conflicts: Size = 0,
  work: Size = 0,
  steps: List<Step> = [],
}

fn Search.new(variable_count: Size) -> Search {
  var search = Search {
    variables: List.filled(variable_count, Variable {}),
    watchers: List.filled(2 * variable_count, List<Size>()),
  }

  for variable in 0..variable_count { search.add_candidate(variable) }
  search
}

fn slot(fact: Fact) -> Size {
  2 * fact.variable + if fact.value { 1 } else { 0 }
}

fn is_true(variables: [Variable], fact: Fact) -> Bool {
  variables[fact.variable].value == fact.value
}

fn is_false(variables: [Variable], fact: Fact) -> Bool { is_true(variables, fact.opposite()) }

fn Search.add_candidate(edit self, variable: Size) {
  candidate = Candidate { last_conflict: @variables[variable].last_conflict, variable }
  @candidates.push(candidate, is_more_urgent)
}

fn Search.add_clause(edit self, take clause: Clause) -> Size {
  at = @clauses.size
  if clause.size >= 2 {
    for fact in clause[..2] { @watchers[slot(fact)].push(at) }
  }

  @clauses.push(clause)
  at
}

// Makes a clause's first fact true, since no other can be. Returns false if that one can't either.
fn Search.settle(edit self, at: Size) -> Bool {
  fact = @clauses[at].first() else return false
  if is_false(@variables, fact) { return false }
  if not is_true(@variables, fact) {
    @assign(fact, at)
    if @decisions.is_empty() { @steps.push(:forced(at)) }
  }

  true
}

fn Search.assign(edit self, fact: Fact, reason: Size?) {
  edit variable = @variables[fact.variable]
  variable.value = fact.value
  variable.level = @decisions.size
  variable.reason = reason
  @trail.push(fact)
}

fn Search.refute(edit self, conflict: Size) -> Answer {
  @steps.push(:forced(conflict))
  :refuted(replace(edit @steps, []))
}

fn Search.decide(edit self) {
  loop {
    candidate = @candidates.pop(is_more_urgent) else panic("a variable has no value yet")
    @work += 1
    if @variables[candidate.variable].value is not none { continue }
    @decisions.push(@trail.size)
    return @assign(Fact { variable: candidate.variable, value: false }, none)
  }
}

// Makes a fact the only decision, and learns from the conflict if that leads straight to one.
fn Search.try_alone(edit self, fact: Fact) {
  @work += 1
  if not @decisions.is_empty() { @go_back_to(0) }
  if @variables[fact.variable].value is not none { return }
  @decisions.push(@trail.size)
  @assign(fact, none)
  if @propagate() is some(conflict) { @learn(conflict) } else { @go_back_to(0) }
}

// Draws the consequences of the trail. Returns a clause whose facts are all false, if it meets one.
fn Search.propagate(edit self) -> Size? {
  while @propagated < @trail.size {
    falsified = @trail[@propagated].opposite()
    @propagated += 1

    var next: Size = 0
    while next < @watchers[slot(falsified)].size {
      at = @watchers[slot(falsified)][next]
      if @move_watch(at, falsified) {
        _ = @watchers[slot(falsified)].swap_remove(next)
      } else {
        if not @settle(at) { return at }
        next += 1
      }
    }
  }

  none
}

// Watches another of a clause's facts in place of one that has become false. Returns false if the
// clause is met or has none to spare, and then it's up to the clause's first fact.
fn Search.move_watch(edit self, at: Size, falsified: Fact) -> Bool {
  edit clause = @clauses[at]
  @work += 1
  if clause[0] == falsified { clause.swap(0, 1) }
  if is_true(@variables, clause[0]) { return false }

  for spare in 2..clause.size {
    @work += 1
    if is_false(@variables, clause[spare]) { continue }
    clause.swap(1, spare)
    @watchers[slot(clause[1])].push(at)
    return true
  }

  false
}

// Learns a clause that avoids this conflict, and goes back to where that clause forces a fact.
fn Search.learn(edit self, conflict: Size) {
  var (clause, reasons) = @explain(conflict)

  // The two latest facts go first, since they'll be the first to lose their values.
  clause.sort_by(fact => -@variables[fact.variable].level)
  @go_back_to(if clause.size == 1 { 0 } else { @variables[clause[1].variable].level })
  @steps.push(:learned(clause, reasons))
  at = @add_clause(clause)
  if not @settle(at) { panic("going back frees the learned clause's first fact") }
}

// Replaces the conflict's facts with what forced them, until just one is left from the latest
// decision. Returns that clause, and the clauses that it follows from.
fn Search.explain(edit self, conflict: Size) -> (Clause, List<Size>) {
  @conflicts += 1
  var clause = Clause(), reasons = List<Size>(), reason = conflict
  var unexplained = 0, position = @trail.size
  loop {
    reasons.push(reason)
    for fact in @clauses[reason] {
      @work += 1
      edit variable = @variables[fact.variable]
      if variable.last_conflict == @conflicts or variable.level == 0 { continue }
      variable.last_conflict = @conflicts
      if variable.level == @decisions.size { unexplained += 1 } else { clause.push(fact) }
    }

    position = @trail[..position].find_last_where(
      fact => @variables[fact.variable].last_conflict == @conflicts
    ) else panic("a conflict has a fact from the latest decision")
    latest = @trail[position]
    unexplained -= 1
    if unexplained == 0 { return (clause + [latest.opposite()], reasons.reversed()) }
    reason = @variables[latest.variable].reason else panic("a decision is explained last")
  }
}

// Undoes all but the first `level` decisions.
fn Search.go_back_to(edit self, level: Size) {
  for fact in @trail.split_off(@decisions[level]) {
    @work += 1
    @variables[fact.variable].value = none
    @add_candidate(fact.variable)
  }

  @decisions.truncate(level)
  @propagated = @trail.size
}
