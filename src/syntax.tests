import ./samples { Sample }

fn complaint(text: Str) -> Text {
  _ = parse(text) catch refusal { return refusal.detail }
  "it was accepted"
}

test "an option's name can have several words" {
  expect parse("heated tank and no export motor")
    == :both(:option("heated tank"), :negation(:option("export motor")))
  expect parse("  Heated \t TANK ") == :option("heated tank")
  expect parse("nozzle 2.5 android") == :option("nozzle 2.5 android")
}

test "no binds tightest, then and, then or, then requires and excludes" {
  expect parse("no a and b or c") == parse("((no a) and b) or c")
  expect parse("a or b and c") == parse("a or (b and c)")
  expect parse("a and b requires c or d") == parse("(a and b) requires (c or d)")
  expect parse("a excludes b or c") == parse("a excludes (b or c)")
}

test "a mistake is pointed out" {
  expect complaint("") == "expected an option at column 1 of the condition"
  expect complaint("a and  or b") == "expected an option at column 8 of the condition"
  expect complaint("(a or b") == "expected \")\" at column 8 of the condition"
  for text in ["a no b", "a, b", "a & b", "a é", "a requires b requires c", "a)", "never again"] {
    expect complaint(text).starts_with("expected \"and\", \"or\" or the end")
  }
}

test "names and nesting have limits" {
  expect complaint("x".repeat(80)) == "it was accepted"
  expect complaint("x".repeat(81)) == "an option's name may have 80 characters"
  expect complaint("{"(".repeat(1_000)}a{")".repeat(1_000)}") == "it was accepted"
  expect complaint("{"(".repeat(1_001)}a{")".repeat(1_001)}") == "a condition may nest 1000 deep"
  expect complaint("not ".repeat(2_000)) == "a condition may nest 1000 deep"
}

test "a condition means what its words say" (sample: Sample) {
  formula = parse(sample.text())
  for machine in samples.all_machines() { expect formula.holds(machine) == sample.allows(machine) }
}

test "no text makes the parser panic" (text: Text) { _ = complaint(text) }
