import ./samples { Sample }

// Returns a rulebook that has copies of a rule, without the cost of checking each.
fn with_copies(count: Size, text: Str) -> Rulebook {
  var rulebook = Rulebook {}
  rule = condition.parse(text)
  for i in 0..count { rulebook.parsed.put("copy-{i}", rule) }
  rulebook
}

test "the rules' number, size and complexity each have a quota" {
  long = "{"a or ".repeat(1_638)}bb"  // It has 8,192 bytes.
  tangled = List.filled_by(12, i => "a{i} and b{i}").join(" or ")  // It has 8,190 nodes.
  listed = "{samples.pairs(20)}{" or a".repeat(960)}"  // It has no diagram, and 1,000 terms.
  for (text, limit) in [("a", 5_000), (long[..], 128), (tangled[..], 12), (listed[..], 100)] {
    var rulebook = with_copies(limit - 1, text)
    rule = condition.parse(text)
    _ = rulebook.put("last", rule, 0)
    _ = rulebook.put("last", rule, 0)
    expect rulebook.put("extra", rule, 0) fails Refusal { code: :full, .. }
  }
}

test "a rule is accepted as undecided if the solver can't tell whether anything is buildable" {
  var rulebook = Rulebook {}
  for at, rule in samples.crowding_rules(5) {
    expect rulebook.put("r{at}", condition.parse(rule), 2_000) is :example(_)
  }

  crowded = condition.parse("crowded")
  expect rulebook.put("crowded", crowded, 2_000) is :undecided
  expect rulebook.put("crowded", crowded, 1_000_000) fails Refusal { code: :conflict, .. }
}

// Returns whether the store would accept an edit of a rulebook that has one rule.
fn is_allowed(make_edit: fn(edit Rulebook)) -> Bool {
  var before = Rulebook {}
  _ = before.put("fill", condition.parse("tank requires pump"), 0)
  var after = copy before, tx = saved_state.fake_tx("", Moment.epoch())
  make_edit(edit after)
  saved_state.run_rules(before, after, edit tx)
  tx.broken_rule is none
}

test "a change is refused unless it's saved, in force and counted" {
  looser = condition.parse("tank requires pump or fan")
  left_out = each("nothing", "saved", "parsed", "revision")
  is_replaced = is_allowed(rulebook => {
    if left_out != "saved" { rulebook.saved.put("fill", SavedRule { text: looser.text }) }
    if left_out != "parsed" { rulebook.parsed.put("fill", looser) }
    if left_out != "revision" { rulebook.revision += 1 }
  })

  is_dropped = is_allowed(rulebook => {
    if left_out != "saved" { rulebook.saved.remove("fill") }
    if left_out != "parsed" { rulebook.parsed.remove("fill") }
    if left_out != "revision" { rulebook.revision += 1 }
  })

  expect is_replaced == (left_out == "nothing") and is_dropped == (left_out == "nothing")
}

test "a rule's saved text means what the engineer wrote, however it was spaced" (sample: Sample) {
  space = each(" ", "\t", "  \r", "\u{c}")
  rule = condition.parse(" {sample.text()} or Tank //2.5 ".replace(" ", space))
  loaded = condition.parse(rule.text)
  expect loaded.formula == rule.formula and loaded.text == rule.text
}
