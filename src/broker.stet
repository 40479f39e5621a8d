// Carries out the requests that need the solver.
import cores
import shared_state
import tasks
import server/config
import ./condition { Condition }
import ./formula { Machine }
import ./hub { ClientId, Delivery, Shared, Subscription, Tally }
import ./matching { Variants, Verdict }
import ./notice { Notice, Passage, Reason }
import ./protocol { Name }
import ./refusal { Refusal }
import ./rulebook { database }

// Returns whether any buildable machine meets the condition. The subscription stands either way,
// since the rules may change.
pub fn subscribe(client: ClientId, manual: Name, condition: Condition, allowance: Size) -> Verdict {
  check_memory()
  (_, buildable) = buildable_variants()
  verdict = compute(() => {
    var covered = copy buildable.value
    covered.narrow(condition)
    covered.find_example(allowance)
  })

  shared_state.change(Shared, (hub, _) => hub.subscribe(client, manual, condition))
  verdict
}

// Sends a passage to each subscription that it could touch. If it fails, nobody gets the passage.
pub fn publish(passage: Frozen<Passage>, allowance: Size) -> Tally {
  check_memory()
  subscriptions = shared_state.read(Shared, hub => hub.all_subscriptions())
  loop {
    (revision, buildable) = buildable_variants()
    outcomes = tasks.map(subscriptions, max_tasks: cores.count(), subscription => {
      compute(() => delivery_for(subscription, passage, buildable, allowance))
    })

    // If the rules have changed meanwhile, an example may break one, or an editor be left out.
    // Nothing may wait between this test and the delivery.
    if database.state().revision != revision { continue }
    deliveries = outcomes.filter_map(delivery => delivery)
    return shared_state.change(Shared, (hub, tx) => hub.deliver(edit tx, deliveries))
  }
}

// Returns the rules' revision, and the machines that they allow.
fn buildable_variants() -> (Int, Frozen<Variants>) {
  rules = database.state()
  conditions = rules.conditions()
  (rules.revision, compute(() => Frozen.of(Variants.of(conditions))))
}

fn delivery_for(
  subscription: Subscription,
  passage: Frozen<Passage>,
  buildable: Variants,
  allowance: Size,
) -> Delivery? {
  // An editor gets a delivery whenever a buildable machine meets both conditions.
  claim every machine: Machine {
    if matching.meets_all(buildable.conditions, machine)
        and passage.condition.formula.holds(machine)
        and subscription.condition.formula.holds(machine) {
      result is not none
    }
  }

  claim if result is some(delivery) {
    delivery.to == subscription.id and identical(delivery.notice.passage, passage)
  }

  // It's marked as undecided just when the solver gave up, and otherwise shows the solver's
  // example.
  claim if matching.judge(
    buildable, passage.condition, subscription.condition, allowance,
  ) returns found {
    match found {
      :example(machine) => result is some(delivery) and delivery.notice.reason.shows(machine)
      :undecided => result is some(delivery) and delivery.notice.reason is :undecided
      :impossible => result is none
    }
  }

  verdict = matching.judge(buildable, passage.condition, subscription.condition, allowance)
  reason: Reason = match verdict {
    :example(machine) => notice.example(machine)
    :undecided => :undecided
    :impossible => return none
  }

  Delivery { to: subscription.id, notice: Notice { manual: subscription.manual, passage, reason } }
}

fn check_memory() {
  if not config.has_memory_for_growth() { fail Refusal(:full, "the broker is short of memory") }
}

// Does long work on another thread, so that other clients are served meanwhile.
pub fn compute<R: Copy + Owned>(work: pure fn() -> R fails Refusal) -> R fails Refusal {
  cores.compute(work) else fail Refusal(:down, "the broker is stopping")
}
