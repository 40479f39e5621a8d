import random

const plenty = 100_000_000

fn meets(clauses: [Clause], values: [Bool]) -> Bool {
  clauses.all(clause => clause.any(fact => values[fact.variable] == fact.value))
}

// Fails the test unless the solver answers with good evidence.
fn is_solvable(problem: [Clause], variable_count: Size, trials: [Fact] = []) -> Bool {
  match solve(problem, variable_count, plenty, trials) {
    :solved(values) => {
      expect meets(problem, values)
      true
    }
    :refuted(steps) => {
      expect clauses.is_refutation(problem, steps)
      false
    }
    :out_of_allowance => panic("the allowance is plenty")
  }
}

// Each pigeon is in a hole, and no two share one.
fn pigeons_in_holes(pigeons: Size, holes: Size) -> List<Clause> {
  var problem = List<Clause>()
  for pigeon in 0..pigeons {
    problem.push(List.filled_by(holes, hole => Fact {
      variable: pigeon * holes + hole,
      value: true,
    }))

    for other in 0..pigeon {
      for hole in 0..holes {
        problem.push([pigeon, other].map(it => Fact { variable: it * holes + hole, value: false }))
      }
    }
  }

  problem
}

fn every_fact(variable_count: Size) -> List<Fact> {
  List.filled_by(2 * variable_count, at => Fact { variable: at / 2, value: at % 2 == 0 })
}

type SmallVariable = Int where 0 <= it < 5

test "the solver agrees with trying every choice" (drawn: List<List<(SmallVariable, Bool)>>) {
  problem = drawn.map(facts => facts.map(((variable, value)) => Fact { variable, value }))
  choices = List.filled_by(32, bits => List.filled_by(5, at => (bits >> at) % 2 == 1))
  expect is_solvable(problem, 5) == choices.any(values => meets(problem, values))
  expect is_solvable(problem, 5, every_fact(5)) == is_solvable(problem, 5)
}

test "hard random problems get answers that check out" {
  var rng = random.new(1), solvable = 0
  for _ in 0..100 {
    problem = List.filled_by(256, _ => List.filled_by(3, _ => Fact {
      variable: rng.below(60),
      value: rng.below(2) == 0,
    }))

    has_solution = is_solvable(problem, 60)
    expect is_solvable(problem, 60, every_fact(60)) == has_solution
    if has_solution { solvable += 1 }
  }

  expect 20 < solvable < 80
}

test "pigeons fit just when there are enough holes" {
  expect is_solvable(pigeons_in_holes(7, 7), 49)
  expect not is_solvable(pigeons_in_holes(7, 6), 42)
}

test "the solver gives up when its allowance is spent" {
  expect solve(pigeons_in_holes(13, 12), 156, 100_000) is :out_of_allowance
  expect solve([], 1, 0) is :out_of_allowance
}

test "a variable that nothing asks for is false" {
  expect solve([[Fact { variable: 1, value: true }]], 3, plenty) == :solved([false, true, false])
}
