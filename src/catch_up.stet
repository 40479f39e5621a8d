// Answers CONTENTS and FETCH. Each answer is worked out from one view of the hub, however long that
// takes, and is sent in that view's place among the editor's notices.
import cores
import shared_state
import tasks
import server/listener
import ./broker { compute }
import ./condition { Condition }
import ./hub { ClientId, Shared, View }
import ./impact
import ./matching { Variants }
import ./notice { Change, Notice, Passage }
import ./protocol { Name, Reply }
import ./refusal { Refusal }
import ./shelf { Kept }
import ./turns

data Entry { passage: Name, number: Int, is_undecided: Bool }

pub fn contents(client: ClientId, manual: Name, allowance: Size) -> Reply {
  turns.run(:listing, () => {
    view = shared_state.change(Shared, (hub, _) => hub.view_to_list(client, manual))
    lines = entries_in(view, allowance).map(entry => {
      "\n{entry.passage} {entry.number}{if entry.is_undecided { " undecided" } else { "" }}"
    })

    Reply { text: "OK {lines.size}{lines.join("")}", place: view.place }
  })
}

// Lists them in order of their names.
fn entries_in(view: View, allowance: Size) -> List<Entry> {
  buildable = broker.buildable_variants(view.saved)
  covered = view.subscription.condition
  names = view.saved.shelf.passages.all().keys()
  entries = tasks.map(names, max_tasks: cores.count(), name => {
    // This can take minutes, and the editor's notices have to go out before the broker stops.
    if listener.is_stopping() { fail refusal.stopping() }
    kept = view.saved.shelf.passages.get(name) else panic("the name is one of the table's keys")
    compute(() => entry_for(name, kept, covered, buildable, allowance))
  })

  entries.filter_map(entry => entry)
}

fn entry_for(
  name: Name,
  kept: Kept,
  covered: Condition,
  buildable: Variants,
  allowance: Size,
) -> Entry? {
  verdict = matching.judge(buildable, shelf.parse(kept.condition), covered, allowance)
  if verdict is :impossible { return none }
  Entry { passage: name, number: kept.number, is_undecided: verdict is :undecided }
}

pub fn fetch(client: ClientId, name: Name, manual: Name, allowance: Size) -> Reply {
  turns.run(:fetching, () => {
    view = shared_state.read(Shared, hub => hub.view(client, manual))
    text = if change_in(view, name, allowance) is some(change) {
      "{Notice { manual, news: :change(change) }.text()}OK"
    } else {
      Refusal(:missing, "{name} isn't in {manual}").text()
    }

    Reply { text, place: view.place }
  })
}

fn change_in(view: View, name: Name, allowance: Size) -> Change? {
  kept = try view.saved.shelf.passages.get(name)
  buildable = broker.buildable_variants(view.saved)
  covered = view.subscription.condition
  compute(() => change_for(name, kept, covered, buildable, allowance))
}

fn change_for(
  name: Name,
  kept: Kept,
  covered: Condition,
  buildable: Variants,
  allowance: Size,
) -> Change? {
  passage = Passage(name, shelf.parse(kept.condition), kept.text)
  reason = try impact.reason_for(buildable, passage.condition, covered, allowance)
  Change { passage: passage.wording, number: kept.number, reason: Frozen.of(reason) }
}
