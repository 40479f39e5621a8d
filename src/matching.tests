import random
import ./samples { Sample }

const plenty = 1_000_000

fn verdict(rules: [Text], passage: Str, subscription: Str, allowance: Size = plenty) -> Verdict {
  buildable = MachineSet.of(rules.map(rule => condition.parse(rule)))
  judge(buildable, condition.parse(passage), condition.parse(subscription), allowance)
}

fn example(options: [Text]) -> Verdict { :example(Set.of(options)) }

test "the rules can bring in an option that neither condition names, or rule a match out" {
  rules: List<Text> = ["heated tank requires thermostat", "thermostat excludes battery"]
  passage = "heated tank and no export motor"
  expect verdict(rules, passage, "pump") == example(["heated tank", "pump", "thermostat"])
  expect verdict(rules, passage, "export motor") == :impossible
  expect verdict(rules, passage, "battery") == :impossible
  expect verdict([], passage, "battery") == example(["battery", "heated tank"])
}

test "conditions that name no option" {
  expect verdict([], "always", "always") == example([])
  expect verdict([], "never", "always") == :impossible
  expect verdict(["never"], "always", "always") == :impossible
}

test "an example leaves out the options that nothing asks for" {
  expect verdict(["no a requires no b", "c requires d"], "e", "always") == example(["e"])
}

test "a verdict agrees with trying every machine" (rules: List<Sample>, a: Sample, b: Sample) {
  fitting = samples.all_machines()
    .filter(it => a.allows(it) and b.allows(it) and rules.all(rule => rule.allows(it)))
  match verdict(rules.map(rule => rule.text()), a.text(), b.text()) {
    :example(machine) => expect fitting.has(machine)
    :impossible => expect fitting.is_empty()
    :undecided => panic("four options need little work")
  }
}

test "a hard question is undecided, and easy ones under the same rules aren't" {
  rules = samples.crowding_rules(11)
  expect verdict(rules, "crowded", "always", 50_000) == :undecided
  expect verdict(rules, "crowded", "no crowded", 50_000) == :impossible
  expect verdict(rules, "pump", "always", 50_000) == example(["pump"])
  expect verdict(samples.crowding_rules(4), "crowded", "always", 50_000) == :impossible
}

test "equivalent conditions get the same verdict, wherever the allowance runs out" {
  rules = samples.crowding_rules(2)
  var verdicts = List<Verdict>()
  for allowance in 0..400 by 4 {
    plain = verdict(rules, "crowded and (a or b)", "always", allowance)
    wordy = verdict(rules, "(z or no z) and not (no crowded or no b and no a)", "always", allowance)
    expect plain == wordy
    verdicts.push_unique(plain)
  }

  expect verdicts == [:undecided, :impossible]
}

test "a deeply nested condition is matched" {
  nested = "{"(a requires not ".repeat(400)}b{")".repeat(400)}"
  expect verdict([nested], "a", "always") == example(["a", "b"])
}

// The options that a variant has and lacks, with a bit for each.
data Variant { has: Int, lacks: Int }

const option_count = 48

fn draw_variant(edit rng: random.Rng, size: Int) -> Variant {
  var options = List.filled_by(option_count, at => 1 << at)
  rng.shuffle(edit options)
  has_count = rng.below(size + 1)
  Variant { has: options[..has_count].sum(), lacks: options[has_count..size].sum() }
}

fn Variant.text(self) -> Text {
  var terms = List<Text>()
  for at in 0..option_count {
    if (@has >> at) % 2 == 1 { terms.push("o{at}") }
    if (@lacks >> at) % 2 == 1 { terms.push("no o{at}") }
  }

  terms.join(" and ")
}

fn Variant.allows(self, machine: Machine) -> Bool {
  options = machine.keys().sum(name => 1 << (name[1..].to_int() else panic("it's numbered")))
  (options & @has) == @has and (options & @lacks) == 0
}

fn can_be_one_machine(a: Variant, b: Variant, c: Variant) -> Bool {
  ((a.has | b.has | c.has) & (a.lacks | b.lacks | c.lacks)) == 0
}

test "a verdict on lists of variants agrees with trying every choice of them" (seed: u32) {
  var rng = random.new(seed)
  var lists =
    List.filled_by(2, _ => List.filled_by(20 + rng.below(20), _ => draw_variant(edit rng, 4)))
  lists.push([draw_variant(edit rng, option_count - rng.below(8))])
  rng.shuffle(edit lists)

  fits = lists[0].any(a => lists[1].any(b => lists[2].any(c => can_be_one_machine(a, b, c))))
  texts = lists.map(list => list.map(variant => variant.text()).join(" or "))
  match verdict([texts[0]], texts[1], texts[2]) {
    :example(machine) => expect lists.all(list => list.any(variant => variant.allows(machine)))
    :impossible => expect not fits
    :undecided => panic("plain lists need little work")
  }
}

// Words a sample so that working out its normal form takes too long.
fn padded(sample: Sample) -> Text {
  "{sample.text()} or {sample.text()} and ({samples.pairs(20)})"
}

test "a wording of any size agrees with trying every machine" (rule: Sample, a: Sample, b: Sample) {
  fitting = samples.all_machines().filter(it => [rule, a, b].all(sample => sample.allows(it)))
  match verdict([padded(rule)], padded(a), padded(b)) {
    :example(machine) => expect [rule, a, b].all(sample => sample.allows(machine))
    :impossible => expect fitting.is_empty()
    :undecided => panic("four options and a list need little work")
  }
}

test "conditions are equivalent just if they allow the same machines" (a: Sample, b: Sample) {
  is_same = samples.all_machines().all(machine => a.allows(machine) == b.allows(machine))
  ones = [a.text(), padded(a)].map(text => condition.parse(text))
  others = [b.text(), padded(b)].map(text => condition.parse(text))
  expect are_equivalent(ones[0], ones[1], plenty)
  for one in ones {
    for other in others { expect are_equivalent(one, other, plenty) == is_same }
  }
}

test "the longest list is equivalent to itself in any order, and not if it loses a variant" {
  list = condition.parse(samples.pairs(280))
  var variants = samples.pairs(280).split_text(" or ").map(variant => Text(variant))
  var rng = random.new(1)
  rng.shuffle(edit variants)
  expect are_equivalent(list, condition.parse(variants.join(" or ")), plenty)

  shorter = condition.parse(variants[1..].join(" or "))
  expect not are_equivalent(list, shorter, plenty) and not are_equivalent(shorter, list, plenty)
}

// Each variant has a model of its own, and up to three options that others may share. README.md
// says that a longer list can run out if some variants rule those out.
fn draw_list(edit rng: random.Rng, count: Size) -> List<Text> {
  kinds = ["model", "market", "volts", "cable"][..1 + rng.below(4)]
  choices = 1 + rng.below(2 * count)
  List.filled_by(count, i => {
    shared = kinds[1..].map(kind => {
      "{if count <= 40 and rng.below(8) == 0 { "no " } else { "" }}{kind} {rng.below(choices)}"
    })

    ([Text("model {i}")] + shared).join(" and ")
  })
}

test "a list is decided, whatever its length and the size of its normal form" (seed: u32) {
  var rng = random.new(seed)
  count = 1 + rng.below(if rng.below(4) == 0 { 60 } else { 16 })
  variants = draw_list(edit rng, count)
  list = variants.join(" or ")
  bans = variants.map(variant => "not ({variant})")
  expect verdict(bans, list, "pump") == :impossible
  expect verdict(bans + [list], "always", "always") == :impossible
  expect verdict([], list, "not ({variants.reversed().join(" or ")})") == :impossible
  expect verdict([bans.join(" and ")], "pump", list) == :impossible
  expect verdict(bans[1..], list, "pump") is :example(_)
}

test "a short list gets the same verdict in any order, wherever the allowance runs out" {
  variants = samples.pairs(9).split_text(" or ").map(variant => Text(variant))
  buildable = MachineSet.of(variants[1..].map(variant => condition.parse("not ({variant})")))
  one = condition.parse(variants.join(" or "))
  other = condition.parse("{variants.reversed().join(" or ")} or pump and no pump")
  pump = condition.parse("pump")
  var verdicts = List<Verdict>()
  for allowance in 0..2_000 by 10 {
    expect judge(buildable, one, pump, allowance) == judge(buildable, other, pump, allowance)
    verdicts.push_unique(judge(buildable, one, pump, allowance))
  }

  expect verdicts == [:undecided, example(["market 1", "model 1", "pump"])]
}

test "a list is decided beside thousands of other rules, whatever its length" {
  others = List.filled_by(4_000, i => condition.parse("o{i} requires q{i}"))
  pump = condition.parse("pump")
  for count in 1..=14 {
    list = condition.parse(samples.pairs(count))
    bans = List.filled_by(count, i => condition.parse("model {i + 1} excludes market {i + 1}"))
    opposite = condition.parse("not ({samples.pairs(count)})")
    expect judge(MachineSet.of(others + bans), list, pump, plenty) == :impossible
    expect judge(MachineSet.of(others), list, opposite, plenty) == :impossible
  }
}

test "a plain list goes as far beside thousands of other rules as README.md says" {
  var rules = List.filled_by(4_000, i => "o{i} requires q{i}")
  for i in 0..200 {
    for part in ["heater", "fan"] { rules.push("model {i} requires {part} {i}") }
    rules.push("battery excludes heater {i} and fan {i}")
  }

  models = List.filled_by(30, i => "model {i}")
  expect verdict(rules, models[..25].join(" or "), "battery") == :impossible
  expect verdict(rules, models.join(" or "), "battery") == :undecided
  expect verdict(rules, samples.pairs(199), "battery") == :impossible
}

test "the longest lists are decided beside thousands of other rules" {
  list = samples.pairs(280)
  var rules = List.filled_by(4_000, i => "part {i} requires part {i + 1}")
  expect verdict(rules, list, "not ({list})") == :impossible
  expect verdict(rules, "not ({list})", list) == :impossible

  for i in 2..=280 { rules.push("model {i} excludes market {i}") }
  expect verdict(rules, list, "pump") == example(["market 1", "model 1", "pump"])
  expect verdict(rules, "no model 1", list) == :impossible
  expect verdict(rules + [list], "no model 1", "always") == :impossible
}
