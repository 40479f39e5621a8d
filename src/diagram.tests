import random
import ./samples { Part, Sample }
import ./syntax

fn diagram_of(text: Str) -> Diagram { Diagram.of(syntax.parse(text)) }

// Words a sample's meaning in another way, by listing the machines that it allows.
fn spelled_out(sample: Sample) -> Text {
  var text = "never"
  for machine in samples.all_machines() {
    if not sample.allows(machine) { continue }
    terms = Part.all.map(part => "{if machine.has(part.name) { "" } else { "no " }}{part.name}")
    text.add(" or {terms.join(" and ")}")
  }

  text
}

// (a0 and b0) or (a1 and b1) …, whose diagram doubles with each pair.
fn pairs(count: Size) -> Text { List.filled_by(count, i => "a{i} and b{i}").join(" or ") }

test "equivalent conditions have the same diagram" {
  for (one, other) in [
    ("a and b", "b and a"),
    ("not (a or b)", "no b and no a"),
    ("a requires b", "no b requires no a"),
    ("c and (b or a)", "a and c or b and c"),
    ("a", "a and (z or no z)"),
    ("a and no a", "never"),
  ] {
    expect diagram_of(one) == diagram_of(other)
  }
}

test "a condition's diagram depends only on the machines that it allows" (sample: Sample) {
  expect diagram_of(sample.text()) == diagram_of(spelled_out(sample))
}

test "diagrams are equal just when their conditions are equivalent" (one: Sample, other: Sample) {
  are_equivalent =
    samples.all_machines().all(machine => one.allows(machine) == other.allows(machine))
  expect (diagram_of(one.text()) == diagram_of(other.text())) == are_equivalent
}

test "a long list of options has a small diagram" {
  options = List.filled_by(1_000, i => "o{i}")
  expect diagram_of(options.join(" or ")).nodes.size == 1_000
  expect diagram_of(options.reversed().join(" and ")) == diagram_of(options.join(" and "))
}

test "a diagram is given up if it's too large, or takes too much work" {
  expect diagram_of(pairs(12)).nodes.size == 8_190
  expect diagram_of(pairs(13)) fails TooComplex {}
  expect diagram_of(pairs(200)) fails TooComplex {}
}

// Returns two wordings of one random condition over twelve options.
fn two_wordings(edit rng: random.Rng, depth: Size) -> (Text, Text) {
  if depth == 0 {
    option = "{if rng.below(2) == 0 { "no " } else { "" }}o{rng.below(12)}"
    unrelated = "o{rng.below(20)}"
    return (option, "({option} and {unrelated} or no {unrelated} and {option})")
  }

  (left, other_left) = two_wordings(edit rng, depth - 1)
  (right, other_right) = two_wordings(edit rng, depth - 1)
  if rng.below(2) == 0 {
    ("({left} and {right})", "(not ({other_right} excludes {other_left}))")
  } else {
    ("({left} or {right})", "(not {other_right} requires {other_left})")
  }
}

test "rewording a large condition doesn't change its diagram" {
  var rng = random.new(1), largest = 0
  for _ in 0..300 {
    (one, other) = two_wordings(edit rng, 6)
    expect diagram_of(one) == diagram_of(other)
    largest = max(largest, diagram_of(one).nodes.size)
  }

  expect largest > 100
}
