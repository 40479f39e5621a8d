import ./samples { Sample }

const plenty = 1_000_000

fn verdict(rules: [Text], passage: Str, subscription: Str, allowance: Size = plenty) -> Verdict {
  buildable = Variants.of(rules.map(rule => condition.parse(rule)))
  judge(buildable, condition.parse(passage), condition.parse(subscription), allowance)
}

fn example(options: [Text]) -> Verdict { :example(Set.of(options)) }

test "the rules can bring in an option that neither condition names, or rule a match out" {
  rules: List<Text> = ["heated tank requires thermostat", "thermostat excludes battery"]
  passage = "heated tank and no export motor"
  expect verdict(rules, passage, "pump") == example(["heated tank", "pump", "thermostat"])
  expect verdict(rules, passage, "export motor") == :impossible
  expect verdict(rules, passage, "battery") == :impossible
  expect verdict([], passage, "battery") == example(["battery", "heated tank"])
}

test "conditions that name no option" {
  expect verdict([], "always", "always") == example([])
  expect verdict([], "never", "always") == :impossible
  expect verdict(["never"], "always", "always") == :impossible
}

test "an example leaves out the options that nothing asks for" {
  expect verdict(["no a requires no b", "c requires d"], "e", "always") == example(["e"])
}

test "a verdict agrees with trying every machine" (rules: List<Sample>, a: Sample, b: Sample) {
  fitting = samples.all_machines()
    .filter(it => a.allows(it) and b.allows(it) and rules.all(rule => rule.allows(it)))
  match verdict(rules.map(rule => rule.text()), a.text(), b.text()) {
    :example(machine) => expect fitting.has(machine)
    :impossible => expect fitting.is_empty()
    :undecided => panic("four options need little work")
  }
}

test "a hard question is undecided, and easy ones under the same rules aren't" {
  rules = samples.crowding_rules(11)
  expect verdict(rules, "crowded", "always", 50_000) == :undecided
  expect verdict(rules, "crowded", "no crowded", 50_000) == :impossible
  expect verdict(rules, "pump", "always", 50_000) == example(["pump"])
  expect verdict(samples.crowding_rules(4), "crowded", "always", 50_000) == :impossible
}

test "equivalent conditions get the same verdict, wherever the allowance runs out" {
  rules = samples.crowding_rules(2)
  var verdicts = List<Verdict>()
  for allowance in 0..400 by 4 {
    plain = verdict(rules, "crowded and (a or b)", "always", allowance)
    wordy = verdict(rules, "(z or no z) and not (no crowded or no b and no a)", "always", allowance)
    expect plain == wordy
    verdicts.push_unique(plain)
  }

  expect verdicts == [:undecided, :impossible]
}

test "a deeply nested condition is matched" {
  nested = "{"(a requires not ".repeat(400)}b{")".repeat(400)}"
  expect verdict([nested], "a", "always") == example(["a", "b"])
}
