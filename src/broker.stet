// Carries out the requests that change something.
import shared_state
import tasks
import server/config
import server/saved_state
import ./access { Engineer }
import ./condition { Condition }
import ./edition { Edition }
import ./hub { ClientId, Hub, Shared, Tally }
import ./impact { Impact }
import ./matching { Verdict }
import ./protocol { Name }
import ./refusal { Refusal }
import ./shelf { Receipt }
import ./storage { SavedData, database }
import ./turns
import ./worker { compute }

// Returns whether any buildable machine meets the condition. The subscription stands either way,
// since the rules may change.
pub fn subscribe(client: ClientId, manual: Name, condition: Condition, allowance: Size) -> Verdict {
  check_memory()
  verdict = turns.run(:subscribing, () => {
    buildable = database.state().buildable_machines()
    compute(() => {
      var covered = copy buildable.value
      covered.narrow(condition)
      covered.find_example(allowance)
    })
  })

  turns.run(:joining, () => {
    shared_state.change(Shared, (hub, _) => hub.subscribe(client, manual, condition))
  })

  verdict
}

pub type Outcome = changed(Tally) | repeated

// Saves a publish or a withdrawal, and tells each subscription that it affects. If it fails, nobody
// is told.
pub fn revise(edition: Edition, allowance: Size) -> Outcome {
  // Whatever other clients do meanwhile, they can't keep it matching forever.
  claim Impact.with_newcomers.calls.size <= 3

  // It's matched against the latest rules, and the passage that it replaces.
  claim before save_and_deliver(impact) {
    identical(impact.question.edition, edition)
      and impact.question.allowance == allowance
      and last saved_state.Database<SavedData>.state returned latest
      and impact.is_current(latest)
      and any saved_state.Database<SavedData>.state returned earlier {
        earlier.revision == impact.revision and earlier.allows_just(impact.question.buildable)
      }
  }

  claim succeeds == Hub.deliver called

  if edition is :publish(_) { check_memory() }
  turns.run(:publishing, () => {
    draft = until_shutdown(() => Impact(edition, database.state(), allowance).with_newcomers())
    turns.run(:saving, () => {
      // No other change can be saved now, so this stays current.
      saved = database.state()
      save_and_deliver(until_shutdown(() => {
        impact = if draft.is_current(saved) { draft } else { Impact(edition, saved, allowance) }
        impact.with_newcomers()
      }))
    })
  })
}

// A shutdown would refuse the save, so the matching stops, and its client has time for notices.
fn until_shutdown(match_all: fn() -> Impact fails Refusal) -> Impact fails Refusal {
  tasks.cancel_when(match_all, () => _ = Signal.wait_for_term())
}

// Has the hub count a save as open, until its notices are queued or it's known to have failed.
fn as_open_save<T>(save: fn() -> T fails Refusal) -> T fails Refusal {
  shared_state.change(Shared, (hub, _) => hub.begin_save())
  save() catch failure {
    if failure.code is not :maybe_saved {
      shared_state.change(Shared, (hub, _) => hub.abandon_save())
    }

    fail failure
  }
}

fn save_and_deliver(impact: Impact) -> Outcome {
  // No editor hears of a change before it's on disk.
  claim before deliver(delivered, number) {
    last storage.change_shelf<Receipt> returned saved
      and number == saved.number()
      and identical(delivered.question, impact.question)
      and delivered.revision == impact.revision
  }

  // An author hears that it's a repeat just when the shelf said so, as it was saved.
  claim if succeeds {
    last storage.change_shelf<Receipt> returned saved
      and (result is :repeated) == (saved is :repeated(_))
  }

  receipt = as_open_save(() => storage.change_shelf(shelf => impact.question.apply_to(edit shelf)))

  // Subscriptions don't wait for the disk, so there may be more by now.
  tally = turns.run(:joining, () => deliver(impact.with_newcomers(), receipt.number())) catch _ {
    fail refusal.maybe_saved()
  }

  // The shelf has the last word, since only it sees an earlier save that was left unconfirmed.
  if receipt is :repeated(_) { :repeated } else { :changed(tally) }
}

fn deliver(impact: Impact, number: Int?) -> Tally {
  // The deliveries are right for every subscription that the hub has, under rules that have the
  // latest revision.
  claim before Hub.deliver(_, _, deliveries) {
    last saved_state.Database<SavedData>.state returned latest
      and latest.revision == impact.revision
      and last Hub.has_only(listed: matched) returned true
      and identical(matched, impact.subscriptions)
      and impact.misses_nobody(deliveries, number)
      and impact.misleads_nobody(deliveries, number)
  }

  // Nothing may wait between these tests and the delivery. After a change, an example may break a
  // rule, or an editor be left out.
  saved = database.state()
  has_no_newcomer = shared_state.read(Shared, hub => hub.has_only(impact.subscriptions))
  if not (saved.revision == impact.revision and has_no_newcomer) {
    panic("the turns hold off other changes")
  }

  deliveries = impact.deliveries(number)
  shared_state.change(Shared, (hub, tx) => {
    hub.advance(edit tx, saved, own_changes: 1)
    hub.deliver(edit tx, deliveries)
  })
}

// Saves a change, and tells the editors whose contents it may have changed. If `make_edit` fails,
// its edits are discarded.
pub fn change_rules<T: Copy + Owned>(
  engineer: Engineer,
  make_edit: pure fn(edit SavedData) -> T fails Refusal uses nothing,
) -> T fails Refusal {
  claim before Hub.deliver(_, _, deliveries) {
    storage.change_rules returned _
      and last Hub.take_rechecks returned rechecks
      and identical(deliveries, rechecks)
  }

  claim succeeds == Hub.deliver called

  turns.run(:saving, () => {
    outcome = as_open_save(() => storage.change_rules(engineer, make_edit))
    saved = database.state()
    shared_state.change(Shared, (hub, tx) => {
      hub.advance(edit tx, saved, own_changes: 1)
      _ = hub.deliver(edit tx, hub.take_rechecks())
    })

    outcome
  })
}

// A request can be killed after its change is on its way to the disk, as when memory runs out. Then
// nobody queues its notices, so this ends the editors' connections.
pub fn watch_for_lost_notices() {
  while tasks.sleep(1s) is :woke {
    turns.run(:saving, () => {
      saved = database.state()
      shared_state.change(Shared, (hub, tx) => hub.advance(edit tx, saved, own_changes: 0))
    }) catch _ {
      return
    }
  }
}

fn check_memory() {
  if not config.has_memory_for_growth() { fail Refusal(:full, "the broker is short of memory") }
}
