// A plain model of the whole broker, written from README.md. It tries every machine in place of a
// solver, and uses none of the broker's code.
import ./formula { Machine }
import ./samples { Sample }

// There are few of each, so that drawn requests often name the same one.
pub type Person = ann | bob | eve
pub type Label = first | second | third

// A longer one wouldn't fit in a request's line.
pub type ShortSample = Sample where it.text().size <= 8_000

pub type Request =
  | sign_in
  | put_rule(Label, ShortSample)
  | drop_rule(Label)
  | subscribe(Label, ShortSample)
  | unsubscribe(Label)

pub data Manual { editor: Person, name: Label, covers: Sample }

pub type Model {
  rules: Map<Label, Sample> = Map(),
  engineers: Set<Person> = Set(),
  manuals: List<Manual> = [],
  last_number: Int = 0,
}

pub fn Model.new() -> Model { Model {} }

// Carries out a request, and returns the reply, without a refusal's detail.
pub fn Model.answer(edit self, person: Person, request: Request) -> Str {
  match request {
    :sign_in => @engineers.add(person)
    :put_rule(_, _) | :drop_rule(_) if not @engineers.has(person) => return "ERR denied"
    :put_rule(name, rule) => {
      var rules = copy @rules
      rules[name] = rule
      if machines_for(rules.values()).is_empty() { return "ERR conflict" }
      @rules = rules
    }
    :drop_rule(name) => if @rules.swap_remove(name) is none { return "ERR missing" }
    :subscribe(name, covers) => {
      if @find_manual(person, name) is not none { return "ERR exists" }
      @manuals.push(Manual { editor: person, name, covers })
      if @buildable([covers]).is_empty() { return "OK unbuildable" }
    }
    :unsubscribe(name) => _ = @manuals.remove(@find_manual(person, name) else return "ERR missing")
  }

  "OK"
}

fn Model.find_manual(self, editor: Person, name: Label) -> Size? {
  @manuals.find_where(manual => manual.editor == editor and manual.name == name)
}

// Only the rules and the passages outlast a connection.
pub fn Model.disconnect(edit self, person: Person) {
  _ = @engineers.swap_remove(person)
  @manuals.retain(manual => manual.editor != person)
}

// The reply to RULES.
pub fn Model.listing(self) -> Text {
  lines = @rules.map((name, rule) => "{name.name} {rule.text()}\n").sorted()
  "OK {lines.size}\n{lines.join("")}"
}

// Returns the manuals that get a passage, from the oldest subscription to the newest.
pub fn Model.publish(edit self, passage: Sample) -> List<Manual> {
  @last_number += 1
  @manuals.filter(manual => not @buildable([passage, manual.covers]).is_empty())
}

// Each notice that a manual could rightly get for a passage. They differ in their examples.
pub fn Model.notices_for(self, manual: Manual, passage: Sample) -> List<Text> {
  @buildable([passage, manual.covers]).map(machine => {
    example = "EXAMPLE {machine.keys().sorted().join(", ")}"
    heading = "CHANGE care {manual.name.name} {@last_number}"
    "{heading}\nIF {passage.text()}\n{example.trim()}\nDrain it.\n.\n"
  })
}

fn Model.buildable(self, conditions: [Sample]) -> List<Machine> {
  machines_for(@rules.values() + conditions)
}

fn machines_for(conditions: [Sample]) -> List<Machine> {
  samples.all_machines().filter(machine => conditions.all(condition => condition.allows(machine)))
}
