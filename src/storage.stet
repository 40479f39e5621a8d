// All that the broker saves: the option rules, and beside them the shelf of passages.
import error
import server/listener
import server/rules
import server/saved_state
import server/store
import ./access { Engineer }
import ./condition { Condition }
import ./formula { Machine }
import ./matching { MachineSet, Verdict }
import ./protocol { Name }
import ./refusal { Refusal }
import ./shelf { Shelf }
import ./worker { compute }

const max_rules = 5_000
const max_total_size = 1 << 20   // In bytes. This also bounds the size of an example.
const max_total_nodes = 100_000  // Every match sets up the solver with all of the rules' nodes.

data SavedRule { text: Text }

pub type SavedData {
  saved_rules: store.Table<Name, SavedRule> = store.Table(),

  // The same rules, ready for use. `load` fills this at startup.
  parsed_rules: store.Table<Name, Condition, store.Unsaved> = store.Table(),

  // This grows with each change to the rules.
  pub readonly revision: Int = 0,

  pub readonly shelf: Shelf = Shelf.new(),
}

pub SavedData is store.Tables { saved_rules as "saved" }

pub SavedData is saved_state.Stored {
  fn rules(before: SavedData, after: SavedData, edit tx: saved_state.Tx) {
    tx.guard_rule(
      "every saved rule is in force",
      after.parsed_rules.size() == after.saved_rules.size(),
    )

    saved_as_in_force =
      after.saved_rules.all_changes(before.saved_rules, (name, _, _) => after.agrees_on(name))
    in_force_as_saved =
      after.parsed_rules.all_changes(before.parsed_rules, (name, _, _) => after.agrees_on(name))
    tx.guard_rule("a rule is in force as it's saved", saved_as_in_force and in_force_as_saved)

    // A publish relies on this to see that the rules have changed.
    is_unchanged = after.saved_rules.all_changes(before.saved_rules, (_, was, now) => was == now)
    is_counted =
      after.revision > before.revision or (after.revision == before.revision and is_unchanged)
    kept_is_counted = tx.keeps_rule("every change raises the revision", is_counted)
    proved require kept_is_counted
  }
}

fn SavedData.agrees_on(self, name: Name) -> Bool {
  @parsed_rules.get(name)?.text == @saved_rules.get(name)?.text
}

// Whether a machine can be built, which it can if it satisfies every rule.
pub spec fn SavedData.allows(self, machine: Machine) -> Bool {
  every name: Name {
    if @parsed_rules.row(name) is some(rule) { rule.formula.holds(machine) }
  }
}

pub spec fn SavedData.allows_just(self, buildable: MachineSet) -> Bool {
  every machine: Machine {
    matching.meets_all(buildable.conditions, machine) == @allows(machine)
  }
}

pub const database = saved_state.Database<SavedData>.new()

// Call this once, before any other use of the database.
pub fn load() {
  database.change(rules.no_caller(), (saved, tx) => {
    tx.allow_when_full()
    for (name, rule) in saved.saved_rules.all().to_list() {
      parsed = condition.parse(rule.text) catch _ { panic("only a valid rule is saved") }
      saved.parsed_rules.put(name, parsed)
    }
  })
}

// Each change to a rule or a passage adds one to this.
pub fn SavedData.change_count(self) -> Int { @revision + @shelf.change_count }

// Lists the rules in order of their names.
pub fn SavedData.list_rules(self) -> List<(Name, Condition)> { @parsed_rules.all().to_list() }

fn SavedData.rule_conditions(self) -> List<Condition> {
  claim every machine: Machine { matching.meets_all(result, machine) == @allows(machine) }

  @parsed_rules.all().values()
}

// Returns the machines that the rules allow.
pub fn SavedData.buildable_machines(self) -> Frozen<MachineSet> {
  claim if succeeds { @allows_just(result) }

  conditions = @rule_conditions()
  buildable = compute(() => Frozen.of(MachineSet.of(conditions)))
  prove buildable.conditions == conditions
  buildable
}

// Adds a rule or replaces it, and returns whether a machine can still be built.
pub fn SavedData.put_rule(edit self, name: Name, rule: Condition, allowance: Size) -> Verdict {
  // No rule is accepted that's known to stop every passage from reaching anyone.
  claim if succeeds { result is not :impossible }

  // The rule is saved and in force, and no other is touched.
  claim if succeeds {
    identical(@parsed_rules.row(name), some(rule)) and @saved_rules.row(name)?.text == rule.text
  }

  claim @parsed_rules.differs_only_at(old @parsed_rules, name)
    and @saved_rules.differs_only_at(old @saved_rules, name)

  @saved_rules.put(name, SavedRule { text: rule.text })
  @parsed_rules.put(name, rule)
  @revision += 1

  conditions = @rule_conditions()
  check_quotas(conditions)
  verdict = MachineSet.of(conditions).find_example(allowance)
  if verdict is :impossible {
    fail Refusal(:conflict, "no machine could be built with that rule")
  }

  verdict
}

fn check_quotas(conditions: [Condition]) {
  if conditions.size > max_rules { fail Refusal(:full, "there may be {max_rules} rules") }
  if conditions.sum(rule => rule.text.size) > max_total_size {
    fail Refusal(:full, "the rules may have {max_total_size} bytes in all")
  }

  if conditions.sum(rule => rule.node_count()) > max_total_nodes {
    fail Refusal(:full, "the rules would be too complex in all")
  }
}

pub fn SavedData.drop_rule(edit self, name: Name) {
  claim if succeeds {
    @parsed_rules.row(name) is none and @saved_rules.row(name) is none
  }

  claim @parsed_rules.differs_only_at(old @parsed_rules, name)
    and @saved_rules.differs_only_at(old @saved_rules, name)

  if not @saved_rules.has(name) { fail Refusal(:missing, "there's no rule named {name}") }
  @saved_rules.remove(name)
  @parsed_rules.remove(name)
  @revision += 1
}

// Returns once the change is on disk. If `make_edit` fails, its edits are discarded. The caller has
// to have the turn for saving.
pub fn change_rules<T: Copy + Owned>(
  engineer: Engineer,
  make_edit: pure fn(edit SavedData) -> T fails Refusal uses nothing,
) -> T fails Refusal {
  claim if succeeds { saved_state.Database.change returned _ }

  save("{engineer.name}'s change to the rules", make_edit)
}

// Like `change_rules`, but anyone may change the passages.
pub fn change_shelf<T: Copy + Owned>(
  make_edit: pure fn(edit Shelf) -> T fails Refusal uses nothing,
) -> T fails Refusal {
  claim if succeeds { saved_state.Database.change returned _ }

  save("a change to the passages", saved => make_edit(edit saved.shelf))
}

fn save<T: Copy + Owned>(
  what: Str,
  make_edit: pure fn(edit SavedData) -> T fails Refusal uses nothing,
) -> T fails Refusal {
  // Nothing is begun during a shutdown, since the editors may not be there to hear of it.
  claim before saved_state.Database.change { last listener.is_stopping returned false }

  if listener.is_stopping() { fail refusal.stopping() }
  database.change(rules.no_caller(), (saved, _) => make_edit(edit saved)) catch error.Error(e) {
    Log.line("can't save {what}: {e}")
    fail if e.had_no_effect() { Refusal(:down, "it wasn't saved") } else { refusal.maybe_saved() }
  }
}
