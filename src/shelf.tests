import ./condition
import ./notice { Passage }

fn put(
  edit shelf: Shelf,
  name: Name,
  text: Str = "",
  applies_to: Str = "pump",
  earlier: Relation? = none,
) -> Receipt {
  shelf.put(Passage(name, condition.parse(applies_to), text), earlier)
}

test "each new text takes the next number, even after a withdrawal" {
  var shelf = Shelf {}
  expect put(edit shelf, "care") == :published(1)
  expect put(edit shelf, "care", "Drain it.\n") == :published(2)
  expect shelf.passages.get("care") == Kept { number: 2, condition: "pump", text: "Drain it.\n" }

  shelf.remove("care")
  expect shelf.remove("care") fails Refusal { code: :missing, .. }
  expect put(edit shelf, "care") == :published(3)
}

test "a repeat keeps its number and its new condition, and uses no number up" {
  var shelf = Shelf {}
  expect put(edit shelf, "care") == :published(1)
  expect put(edit shelf, "other") == :published(2)
  expect put(edit shelf, "care", applies_to: "(Pump)", earlier: :rewording("pump")) == :repeated(1)
  expect shelf.passages.get("care") == Kept { number: 1, condition: "(Pump)", text: "" }
  expect put(edit shelf, "care", "\n", "(Pump)") == :published(3)
}

test "the kept text takes the next number, unless the kept condition is known to be equivalent" {
  var shelf = Shelf {}
  expect put(edit shelf, "care", applies_to: "fan") == :published(1)
  expect put(edit shelf, "care", applies_to: "no pump") == :published(2)
  expect put(edit shelf, "care", applies_to: "(Fan)", earlier: :rewording("fan")) == :published(3)
}

test "an edition's relation to the kept passage goes by its text and its condition's wording" {
  (applies_to, text, relation): (Str, Str, Relation) = each(
    ("pump", "Drain it.\n", :duplicate),
    ("(Pump)", "Drain it.\n", :new_condition("pump")),
    ("pump", "Fill it.\n", :new_text),
    ("fan", "Fill it.\n", :replacement("pump")),
  )
  edition = Edition.publish(Passage("care", condition.parse(applies_to), text))

  var shelf = Shelf {}
  expect shelf.relation_to(edition) == :nothing_kept
  _ = put(edit shelf, "care", "Drain it.\n")
  expect shelf.relation_to(edition) == relation
  expect shelf.relation_to(:withdraw("care")) == :replacement("pump")
}

test "a shelf holds 20,000 passages, and a replacement counts in place of the old one" {
  var shelf = Shelf {}
  for i in 0..20_000 { _ = put(edit shelf, "p{i}") }
  expect put(edit shelf, "extra") fails Refusal { code: :full, .. }
  expect put(edit shelf, "p0") == :repeated(1)
  expect put(edit shelf, "p0", "Drain it.\n") == :published(20_001)

  shelf.remove("p1")
  expect put(edit shelf, "extra") == :published(20_002)
}

test "a shelf holds 64 MiB of conditions and text" {
  var shelf = Shelf {}
  text = "x".repeat((64 << 10) - "pump".size)
  for i in 0..1_024 { _ = put(edit shelf, "p{i}", text) }
  expect put(edit shelf, "extra") fails Refusal { code: :full, .. }
  expect put(edit shelf, "p0", "{text}x") fails Refusal { code: :full, .. }
  expect put(edit shelf, "p0", text, "pumps") fails Refusal { code: :full, .. }
  expect put(edit shelf, "p0", text, "Pump", :rewording("pump")) == :repeated(1)
  expect put(edit shelf, "p0", text[4..]) == :published(1_025)
  expect put(edit shelf, "extra") == :published(1_026)

  shelf.remove("p1")
  expect put(edit shelf, "p1", "{text}x") fails Refusal { code: :full, .. }
  expect put(edit shelf, "p1", text) == :published(1_027)
}
