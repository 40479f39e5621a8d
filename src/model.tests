// A plain model of the whole broker, written from README.md. It tries every machine in place of a
// solver, and uses none of the broker's code.
import ./formula { Machine }
import ./samples { Sample }

// There are few of each, so that drawn requests often name the same one.
pub type Person = ann | bob | eve
pub type Label = first | second | third

pub table Draft | text: Str {
  draining      | "Drain it.\n"
  spaced        | "Drain it. \n"
  blank         | "\n"
  empty         | ""
}

// A longer one wouldn't fit in a request's line.
pub type ShortSample = Sample where it.text().size <= 8_000

pub type Request =
  | sign_in
  | put_rule(Label, ShortSample)
  | drop_rule(Label)
  | subscribe(Label, ShortSample)
  | unsubscribe(Label)

data Manual { editor: Person, name: Label, covers: Sample, is_listed: Bool = false }

pub data Passage { condition: ShortSample, draft: Draft }

// It has the same text, and is for just the same machines, whatever the rules are.
fn Passage.repeats(self, kept: Passage) -> Bool {
  @draft == kept.draft and machines_for([@condition]) == machines_for([kept.condition])
}

data Kept { passage: Passage, number: Int }

// A notice that an editor has to get. Any of the texts is right, and they differ in their examples.
pub data Due { editor: Person, texts: List<Text> }

pub type Model {
  rules: Map<Label, Sample> = Map(),
  engineers: Set<Person> = Set(),
  manuals: List<Manual> = [],
  passages: Map<Label, Kept> = Map(),
  last_number: Int = 0,
  rechecks: List<Due> = [],
}

pub fn Model.new() -> Model { Model {} }

// Carries out a request, and returns the reply, without a refusal's detail.
pub fn Model.answer(edit self, person: Person, request: Request) -> Str {
  match request {
    :sign_in => @engineers.add(person)
    :put_rule(_, _) | :drop_rule(_) if not @engineers.has(person) => return "ERR denied"
    :put_rule(name, rule) => {
      var rules = copy @rules
      rules[name] = rule
      if machines_for(rules.values()).is_empty() { return "ERR conflict" }
      @rules = rules
      @recheck()
    }
    :drop_rule(name) => {
      if @rules.swap_remove(name) is none { return "ERR missing" }
      @recheck()
    }
    :subscribe(name, covers) => {
      if @find_manual(person, name) is not none { return "ERR exists" }
      @manuals.push(Manual { editor: person, name, covers })
      if @buildable([covers]).is_empty() { return "OK unbuildable" }
    }
    :unsubscribe(name) => _ = @manuals.remove(@find_manual(person, name) else return "ERR missing")
  }

  "OK"
}

fn Model.recheck(edit self) {
  for edit manual in @manuals {
    if manual.is_listed {
      @rechecks.push(Due { editor: manual.editor, texts: ["RECHECK {manual.name.name}\n"] })
    }

    manual.is_listed = false
  }
}

// The notices that the last request caused.
pub fn Model.take_rechecks(edit self) -> List<Due> { replace(edit @rechecks, []) }

fn Model.find_manual(self, editor: Person, name: Label) -> Size? {
  @manuals.find_where(manual => manual.editor == editor and manual.name == name)
}

// Only the rules and the passages outlast a connection.
pub fn Model.disconnect(edit self, person: Person) {
  _ = @engineers.swap_remove(person)
  @manuals.retain(manual => manual.editor != person)
}

// The reply to RULES.
pub fn Model.listing(self) -> Text {
  lines = @rules.map((name, rule) => "{name.name} {rule.text()}\n").sorted()
  "OK {lines.size}\n{lines.join("")}"
}

pub fn Model.kept(self, name: Label) -> Passage? { @passages.get(name)?.passage }

pub fn Model.is_repeat(self, name: Label, passage: Passage) -> Bool {
  @kept(name) is some(kept) and passage.repeats(kept)
}

// Publishes a passage, or withdraws it if there's none. Returns the notices, from the oldest
// subscription to the newest.
pub fn Model.revise(edit self, name: Label, passage: Passage?) -> List<Due> {
  had_it = @manuals.map(manual => not @changes_for(manual, name).is_empty())
  earlier_number = @passages.get(name)?.number
  if passage is some(published) {
    if edit @passages.get(name) is some(kept) and published.repeats(kept.passage) {
      kept.passage = published
    } else {
      @last_number += 1
      @passages[name] = Kept { passage: published, number: @last_number }
    }
  } else {
    _ = @passages.swap_remove(name)
  }

  var due = List<Due>()
  for at, manual in @manuals {
    var texts = @changes_for(manual, name)
    is_up_to_date = had_it[at] and @passages.get(name)?.number == earlier_number
    if is_up_to_date and not texts.is_empty() { continue }
    if texts.is_empty() and had_it[at] { texts = ["GONE {name.name} {manual.name.name}\n"] }
    if not texts.is_empty() { due.push(Due { editor: manual.editor, texts }) }
  }

  due
}

// The reply to CONTENTS, or none for ERR missing.
pub fn Model.contents(edit self, person: Person, name: Label) -> Text? {
  at = try @find_manual(person, name)
  @manuals[at].is_listed = true
  lines = @passages
    .filter_map((passage, kept) => {
      if @changes_for(@manuals[at], passage).is_empty() { return none }
      "{passage.name} {kept.number}\n"
    })
    .sorted()
  "OK {lines.size}\n{lines.join("")}"
}

// Each right reply to FETCH. There's none for ERR missing.
pub fn Model.fetch(self, person: Person, passage: Label, name: Label) -> List<Text> {
  at = @find_manual(person, name) else return []
  @changes_for(@manuals[at], passage).map(notice => "{notice}OK\n")
}

// Each notice that a manual could rightly get for a passage. There's none unless it's in the
// manual.
fn Model.changes_for(self, manual: Manual, name: Label) -> List<Text> {
  kept = @passages.get(name) else return []
  Passage { condition, draft } = kept.passage
  @buildable([condition, manual.covers]).map(machine => {
    heading = "CHANGE {name.name} {manual.name.name} {kept.number}"
    example = "EXAMPLE {machine.keys().sorted().join(", ")}"
    "{heading}\nIF {condition.text()}\n{example.trim()}\n{draft.text}.\n"
  })
}

fn Model.buildable(self, conditions: [Sample]) -> List<Machine> {
  machines_for(@rules.values() + conditions)
}

fn machines_for(conditions: [Sample]) -> List<Machine> {
  samples.all_machines().filter(machine => conditions.all(condition => condition.allows(machine)))
}
