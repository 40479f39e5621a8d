// Answers CONTENTS and FETCH. Each answer is worked out from one view of the hub, however long that
// takes, and is sent in that view's place among the editor's notices.
import cores
import shared_state
import tasks
import server/listener
import ./condition { Condition }
import ./formula { Machine }
import ./hub { ClientId, Shared, View }
import ./impact
import ./matching { MachineSet }
import ./notice { Change, Notice, Passage }
import ./protocol { Name, Reply }
import ./refusal { Refusal }
import ./shelf { Kept }
import ./turns
import ./worker { compute }

data Entry { passage: Name, number: Int, is_undecided: Bool }

pub fn contents(client: ClientId, manual: Name, allowance: Size) -> Reply {
  turns.run(:listing, () => {
    view = shared_state.change(Shared, (hub, _) => hub.view_to_list(client, manual))
    lines = entries_in(view, allowance).map(entry => {
      "\n{entry.passage} {entry.number}{if entry.is_undecided { " undecided" } else { "" }}"
    })

    Reply { text: "OK {lines.size}{lines.join("")}", place: view.place }
  })
}

// The machine can be built, is in the manual, and could include the passage.
spec fn fits(machine: Machine, kept: Kept, view: View) -> Bool {
  view.saved.allows(machine)
    and view.subscription.condition.formula.holds(machine)
    and shelf.parse(kept.condition).formula.holds(machine)
}

// Lists them in order of their names.
fn entries_in(view: View, allowance: Size) -> List<Entry> {
  // No passage is left out that a buildable machine in the manual could include.
  claim if succeeds {
    every name: Name, machine: Machine {
      if view.saved.shelf.passages.row(name) is some(kept) and fits(machine, kept, view) {
        any entry in result { entry.passage == name }
      }
    }
  }

  // Each is a kept passage at its latest number, and has such a machine unless it's undecided.
  claim if succeeds {
    every entry in result {
      view.saved.shelf.passages.row(entry.passage) is some(kept)
        and entry.number == kept.number
        and (entry.is_undecided or any machine: Machine { fits(machine, kept, view) })
    }
  }

  buildable = view.saved.buildable_machines()
  names = view.saved.shelf.passages.all().keys()
  entries = tasks.map(names, max_tasks: cores.count(), name => {
    // This can take minutes, and the editor's notices have to go out before the broker stops.
    if listener.is_stopping() { fail refusal.stopping() }
    entry_in(view, name, buildable, allowance)
  })

  prove every at, name in names { is_right(entries[at], name, view) }
  prove every name: Name {
    if view.saved.shelf.passages.row(name) is not none { names.has(name) }
  }

  entries.filter_map(entry => entry)
}

spec fn is_right(listed: Entry?, name: Name, view: View) -> Bool {
  kept = view.saved.shelf.passages.row(name) else return listed is none
  is_in = any machine: Machine { fits(machine, kept, view) }
  entry = listed else return not is_in
  entry.passage == name and entry.number == kept.number and (entry.is_undecided or is_in)
}

fn entry_in(view: View, name: Name, buildable: Frozen<MachineSet>, allowance: Size) -> Entry? {
  proved require view.saved.allows_just(buildable)
  claim if succeeds { is_right(result, name, view) }

  // It's listed, and marked as undecided, by the verdict that a publish would get.
  claim if succeeds
      and view.saved.shelf.passages.row(name) is some(row)
      and matching.judge(
        buildable,
        shelf.parse(row.condition),
        view.subscription.condition,
        allowance,
      ) returns found {
    result?.is_undecided == if found is :impossible { none } else { some(found is :undecided) }
  }

  kept = try view.saved.shelf.passages.get(name)
  covered = view.subscription.condition
  verdict =
    compute(() => matching.judge(buildable, shelf.parse(kept.condition), covered, allowance))
  if verdict is :impossible { return none }
  Entry { passage: name, number: kept.number, is_undecided: verdict is :undecided }
}

pub fn fetch(client: ClientId, name: Name, manual: Name, allowance: Size) -> Reply {
  turns.run(:fetching, () => {
    view = shared_state.read(Shared, hub => hub.view(client, manual))
    text = if change_in(view, name, allowance) is some(change) {
      "{Notice { manual, news: :change(change) }.text()}OK"
    } else {
      Refusal(:missing, "{name} isn't in {manual}").text()
    }

    Reply { text, place: view.place }
  })
}

fn change_in(view: View, name: Name, allowance: Size) -> Change? {
  claim if succeeds and view.saved.shelf.passages.row(name) is some(kept) {
    if result is some(change) {
      change.number == kept.number
        and change.passage.name == name
        and change.passage.text == kept.text
        and (change.reason is :undecided
          or any machine: Machine { change.reason.shows(machine) and fits(machine, kept, view) })
    } else {
      every machine: Machine { not fits(machine, kept, view) }
    }
  }

  claim if succeeds and view.saved.shelf.passages.row(name) is none { result is none }

  kept = try view.saved.shelf.passages.get(name)
  buildable = view.saved.buildable_machines()
  covered = view.subscription.condition
  compute(() => change_for(name, kept, covered, buildable, allowance))
}

fn change_for(
  name: Name,
  kept: Kept,
  covered: Condition,
  buildable: MachineSet,
  allowance: Size,
) -> Change? {
  passage = Passage(name, shelf.parse(kept.condition), kept.text)
  reason = try impact.reason_for(buildable, passage.condition, covered, allowance)
  Change { passage: passage.written, number: kept.number, reason: Frozen.of(reason) }
}
