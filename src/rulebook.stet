// All that the broker saves: the option rules, and beside them the shelf of passages.
import error
import server/listener
import server/rules
import server/saved_state
import server/store
import ./access { Engineer }
import ./condition { Condition }
import ./formula { Machine }
import ./matching { MachineSet, Verdict }
import ./protocol { Name }
import ./refusal { Refusal }
import ./shelf { Shelf }

const max_rules = 5_000
const max_total_size = 1 << 20   // In bytes. This also bounds the size of an example.
const max_total_nodes = 100_000  // Every match sets up the solver with all of the rules' nodes.

data SavedRule { text: Text }

pub type Rulebook {
  saved: store.Table<Name, SavedRule> = store.Table(),

  // The same rules, ready for use. `load` fills this at startup.
  parsed: store.Table<Name, Condition, store.Unsaved> = store.Table(),

  // This grows with each change to the rules.
  pub readonly revision: Int = 0,

  pub readonly shelf: Shelf = Shelf.new(),
}

pub Rulebook is store.Tables

pub Rulebook is saved_state.Stored {
  fn rules(before: Rulebook, after: Rulebook, edit tx: saved_state.Tx) {
    tx.guard_rule("every saved rule is in force", after.parsed.size() == after.saved.size())

    saved_as_in_force = after.saved.all_changes(before.saved, (name, _, _) => after.agrees_on(name))
    in_force_as_saved =
      after.parsed.all_changes(before.parsed, (name, _, _) => after.agrees_on(name))
    tx.guard_rule("a rule is in force as it's saved", saved_as_in_force and in_force_as_saved)

    // A publish relies on this to see that the rules have changed.
    is_unchanged = after.saved.all_changes(before.saved, (_, was, now) => was == now)
    is_counted =
      after.revision > before.revision or (after.revision == before.revision and is_unchanged)
    kept_is_counted = tx.keeps_rule("every change raises the revision", is_counted)
    proved require kept_is_counted
  }
}

fn Rulebook.agrees_on(self, name: Name) -> Bool {
  @parsed.get(name)?.text == @saved.get(name)?.text
}

// Whether a machine can be built, which it can if it satisfies every rule.
pub spec fn Rulebook.allows(self, machine: Machine) -> Bool {
  every name: Name {
    if @parsed.row(name) is some(rule) { rule.formula.holds(machine) }
  }
}

pub spec fn Rulebook.allows_just(self, buildable: MachineSet) -> Bool {
  every machine: Machine {
    matching.meets_all(buildable.conditions, machine) == @allows(machine)
  }
}

pub const database = saved_state.Database<Rulebook>.new()

// Call this once, before any other use of the database.
pub fn load() {
  database.change(rules.no_caller(), (rulebook, tx) => {
    tx.allow_when_full()
    for (name, rule) in rulebook.saved.all().to_list() {
      parsed = condition.parse(rule.text) catch _ { panic("only a valid rule is saved") }
      rulebook.parsed.put(name, parsed)
    }
  })
}

// Each change to a rule or a passage adds one to this.
pub fn Rulebook.change_count(self) -> Int { @revision + @shelf.change_count }

// Lists the rules in order of their names.
pub fn Rulebook.entries(self) -> List<(Name, Condition)> { @parsed.all().to_list() }

pub fn Rulebook.conditions(self) -> List<Condition> {
  claim every machine: Machine { matching.meets_all(result, machine) == @allows(machine) }

  @parsed.all().values()
}

// Adds a rule or replaces it, and returns whether a machine can still be built.
pub fn Rulebook.put(edit self, name: Name, rule: Condition, allowance: Size) -> Verdict {
  // No rule is accepted that's known to stop every passage from reaching anyone.
  claim if succeeds { result is not :impossible }

  // The rule is saved and in force, and no other is touched.
  claim if succeeds {
    identical(@parsed.row(name), some(rule)) and @saved.row(name)?.text == rule.text
  }

  claim @parsed.differs_only_at(old @parsed, name) and @saved.differs_only_at(old @saved, name)

  @saved.put(name, SavedRule { text: rule.text })
  @parsed.put(name, rule)
  @revision += 1

  conditions = @conditions()
  check_quotas(conditions)
  verdict = MachineSet.of(conditions).find_example(allowance)
  if verdict is :impossible {
    fail Refusal(:conflict, "no machine could be built with that rule")
  }

  verdict
}

fn check_quotas(conditions: [Condition]) {
  if conditions.size > max_rules { fail Refusal(:full, "there may be {max_rules} rules") }
  if conditions.sum(rule => rule.text.size) > max_total_size {
    fail Refusal(:full, "the rules may have {max_total_size} bytes in all")
  }

  if conditions.sum(rule => rule.node_count()) > max_total_nodes {
    fail Refusal(:full, "the rules would be too complex in all")
  }
}

pub fn Rulebook.remove(edit self, name: Name) {
  claim if succeeds { @parsed.row(name) is none and @saved.row(name) is none }
  claim @parsed.differs_only_at(old @parsed, name) and @saved.differs_only_at(old @saved, name)

  if not @saved.has(name) { fail Refusal(:missing, "there's no rule named {name}") }
  @saved.remove(name)
  @parsed.remove(name)
  @revision += 1
}

// Returns once the change is on disk. If `make_edit` fails, its edits are discarded. The caller has
// to have the turn for saving.
pub fn change<T: Copy + Owned>(
  engineer: Engineer,
  make_edit: pure fn(edit Rulebook) -> T fails Refusal uses nothing,
) -> T fails Refusal {
  claim if succeeds { saved_state.Database.change returned _ }

  save("{engineer.name}'s change to the rules", make_edit)
}

// Like `change`, but anyone may change the passages.
pub fn change_shelf<T: Copy + Owned>(
  make_edit: pure fn(edit Shelf) -> T fails Refusal uses nothing,
) -> T fails Refusal {
  claim if succeeds { saved_state.Database.change returned _ }

  save("a change to the passages", rulebook => make_edit(edit rulebook.shelf))
}

fn save<T: Copy + Owned>(
  what: Str,
  make_edit: pure fn(edit Rulebook) -> T fails Refusal uses nothing,
) -> T fails Refusal {
  // Nothing is begun during a shutdown, since the editors may not be there to hear of it.
  claim before saved_state.Database.change { last listener.is_stopping returned false }

  if listener.is_stopping() { fail refusal.stopping() }
  database.change(
    rules.no_caller(),
    (rulebook, _) => make_edit(edit rulebook),
  ) catch error.Error(e) {
    Log.line("can't save {what}: {e}")
    fail if e.had_no_effect() { Refusal(:down, "it wasn't saved") } else { refusal.maybe_saved() }
  }
}
