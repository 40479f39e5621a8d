import ./samples { Sample }

// Returns data that has copies of a rule, without the cost of checking each.
fn with_copies(count: Size, text: Str) -> SavedData {
  var saved = SavedData {}
  rule = condition.parse(text)
  for i in 0..count { saved.parsed_rules.put("copy-{i}", rule) }
  saved
}

test "the rules' number, size and complexity each have a quota" {
  long = "{"a or ".repeat(1_638)}bb"  // It has 8,192 bytes.
  tangled = List.filled_by(12, i => "a{i} and b{i}").join(" or ")  // It has 8,190 nodes.
  listed = "{samples.pairs(20)}{" or a".repeat(960)}"  // It has no diagram, and 1,000 terms.
  for (text, limit) in [("a", 5_000), (long[..], 128), (tangled[..], 12), (listed[..], 100)] {
    var saved = with_copies(limit - 1, text)
    rule = condition.parse(text)
    _ = saved.put_rule("last", rule, 0)
    _ = saved.put_rule("last", rule, 0)
    expect saved.put_rule("extra", rule, 0) fails Refusal { code: :full, .. }
  }
}

test "a rule is accepted as undecided if the solver can't tell whether anything is buildable" {
  var saved = SavedData {}
  for at, rule in samples.crowding_rules(5) {
    expect saved.put_rule("r{at}", condition.parse(rule), 2_000) is :example(_)
  }

  crowded = condition.parse("crowded")
  expect saved.put_rule("crowded", crowded, 2_000) is :undecided
  expect saved.put_rule("crowded", crowded, 1_000_000) fails Refusal { code: :conflict, .. }
}

// Returns whether the store would accept an edit of data that has one rule.
fn is_allowed(make_edit: fn(edit SavedData)) -> Bool {
  var before = SavedData {}
  _ = before.put_rule("fill", condition.parse("tank requires pump"), 0)
  var after = copy before, tx = saved_state.fake_tx("", Moment.epoch())
  make_edit(edit after)
  saved_state.run_rules(before, after, edit tx)
  tx.broken_rule is none
}

test "a change is refused unless it's saved, in force and counted" {
  looser = condition.parse("tank requires pump or fan")
  left_out = each("nothing", "saved", "parsed", "revision")
  is_replaced = is_allowed(saved => {
    if left_out != "saved" {
      saved.saved_rules.put("fill", SavedRule { text: looser.text })
    }

    if left_out != "parsed" { saved.parsed_rules.put("fill", looser) }
    if left_out != "revision" { saved.revision += 1 }
  })

  is_dropped = is_allowed(saved => {
    if left_out != "saved" { saved.saved_rules.remove("fill") }
    if left_out != "parsed" { saved.parsed_rules.remove("fill") }
    if left_out != "revision" { saved.revision += 1 }
  })

  expect is_replaced == (left_out == "nothing") and is_dropped == (left_out == "nothing")
}

test "a rule's saved text means what the engineer wrote, however it was spaced" (sample: Sample) {
  space = each(" ", "\t", "  \r", "\u{c}")
  rule = condition.parse(" {sample.text()} or Tank //2.5 ".replace(" ", space))
  loaded = condition.parse(rule.text)
  expect loaded.formula == rule.formula and loaded.text == rule.text
}
