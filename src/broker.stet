// Carries out the requests that need the solver.
import cores
import shared_state
import tasks
import server/config
import server/listener
import server/saved_state
import ./condition { Condition }
import ./formula { Machine }
import ./hub { ClientId, Delivery, Hub, Shared, Subscription, Tally }
import ./matching { Variants, Verdict }
import ./notice { Notice, Passage, Reason }
import ./protocol { Name }
import ./refusal { Refusal }
import ./rulebook { Rulebook, database }
import ./turns

// Returns whether any buildable machine meets the condition. The subscription stands either way,
// since the rules may change.
pub fn subscribe(client: ClientId, manual: Name, condition: Condition, allowance: Size) -> Verdict {
  check_memory()
  verdict = turns.run(:subscribing, () => {
    (_, buildable) = buildable_variants()
    compute(() => {
      var covered = copy buildable.value
      covered.narrow(condition)
      covered.find_example(allowance)
    })
  })

  turns.run(:changes, () => {
    shared_state.change(Shared, (hub, _) => hub.subscribe(client, manual, condition))
  })

  verdict
}

// Sends a passage to each subscription that it could touch. If it fails, nobody gets the passage.
pub fn publish(passage: Passage, allowance: Size) -> Tally {
  // Whatever other clients do meanwhile, they can't keep it matching forever.
  claim deliveries_for.calls.size <= 3

  claim before try_to_publish(tried, steps) { identical(tried, passage) and steps == allowance }
  claim succeeds == Hub.deliver called

  check_memory()
  turns.run(:publishing, () => {
    if try_to_publish(passage, allowance) is some(tally) { return tally }

    turns.run(:changes, () => {
      // No more changes can begin, but one to the rules may still be on its way to the disk.
      try_to_publish(passage, allowance)
        else try_to_publish(passage, allowance)
        else fail Refusal(:down, "the rules keep changing")
    })
  })
}

// Returns none, and sends nothing, if the rules change or a subscription is added meanwhile.
fn try_to_publish(passage: Passage, allowance: Size) -> Tally? {
  // The deliveries are right for every subscription that the hub listed, under rules that have the
  // latest revision.
  claim before Hub.deliver(_, _, deliveries) {
    last Hub.all_subscriptions returned subscriptions
      and last buildable_variants returned (revision, buildable)
      and last saved_state.Database<Rulebook>.state returned latest
      and latest.revision == revision
      and misses_nobody(deliveries, passage, subscriptions, buildable)
      and misleads_nobody(deliveries, passage, subscriptions, buildable)
  }

  // That revision is read again once the matching is over.
  claim after deliveries_for returned _ { saved_state.Database<Rulebook>.state called }

  // By then, the hub still has no subscription that wasn't matched.
  claim before Hub.deliver(_, _, _) {
    last Hub.all_subscriptions returned subscriptions
      and last Hub.has_only(listed: matched) returned true
      and identical(matched, subscriptions)
  }

  claim after deliveries_for returned _ { Hub.has_only called }

  // Nothing is queued once a shutdown has begun, since the editors may not be there to get it.
  claim before Hub.deliver(_, _, _) { last listener.is_stopping returned false }
  claim after deliveries_for returned _ { listener.is_stopping called }

  claim (succeeds and result is not none) == Hub.deliver called

  subscriptions = shared_state.read(Shared, hub => hub.all_subscriptions())
  (revision, buildable) = buildable_variants()
  deliveries = deliveries_for(subscriptions, passage, buildable, allowance)

  // Nothing may wait between these tests and the delivery. After a change, an example may break a
  // rule, or an editor be left out.
  has_same_rules = database.state().revision == revision
  has_no_newcomer = shared_state.read(Shared, hub => hub.has_only(subscriptions))
  if listener.is_stopping() { fail refusal.stopping() }
  if not (has_same_rules and has_no_newcomer) { return none }
  shared_state.change(Shared, (hub, tx) => hub.deliver(edit tx, deliveries))
}

// The machine can be built, is in the manual, and could include the passage.
spec fn fits(
  machine: Machine,
  passage: Passage,
  subscription: Subscription,
  buildable: Variants,
) -> Bool {
  matching.meets_all(buildable.conditions, machine)
    and subscription.condition.formula.holds(machine)
    and passage.condition.formula.holds(machine)
}

spec fn is_addressed(delivery: Delivery, passage: Passage, subscription: Subscription) -> Bool {
  delivery.to == subscription.id
    and delivery.notice.manual == subscription.manual
    and identical(delivery.notice.passage, passage.wording)
}

spec fn is_touched(passage: Passage, subscription: Subscription, buildable: Variants) -> Bool {
  any machine: Machine { fits(machine, passage, subscription, buildable) }
}

spec fn is_justified(
  reason: Reason,
  passage: Passage,
  subscription: Subscription,
  buildable: Variants,
) -> Bool {
  reason is :undecided or any machine: Machine {
    reason.shows(machine) and fits(machine, passage, subscription, buildable)
  }
}

spec fn misses_nobody(
  deliveries: [Delivery],
  passage: Passage,
  subscriptions: [Subscription],
  buildable: Variants,
) -> Bool {
  every subscription in subscriptions {
    if is_touched(passage, subscription, buildable) {
      any delivery in deliveries { is_addressed(delivery, passage, subscription) }
    }
  }
}

spec fn misleads_nobody(
  deliveries: [Delivery],
  passage: Passage,
  subscriptions: [Subscription],
  buildable: Variants,
) -> Bool {
  every delivery in deliveries {
    any subscription in subscriptions {
      is_addressed(delivery, passage, subscription)
        and is_justified(delivery.notice.reason, passage, subscription, buildable)
    }
  }
}

// Returns the rules' revision, and the machines that they allow.
fn buildable_variants() -> (Int, Frozen<Variants>) {
  claim if succeeds {
    any saved_state.Database<Rulebook>.state returned rules {
      result.0 == rules.revision and every machine: Machine {
        matching.meets_all(result.1.conditions, machine) == rules.allows(machine)
      }
    }
  }

  rules = database.state()
  conditions = rules.conditions()
  buildable = compute(() => Frozen.of(Variants.of(conditions)))
  prove buildable.conditions == conditions
  (rules.revision, buildable)
}

fn deliveries_for(
  subscriptions: [Subscription],
  passage: Passage,
  buildable: Frozen<Variants>,
  allowance: Size,
) -> List<Delivery> {
  claim if succeeds { misses_nobody(result, passage, subscriptions, buildable) }
  claim if succeeds { misleads_nobody(result, passage, subscriptions, buildable) }

  outcomes = tasks.map(subscriptions, max_tasks: cores.count(), subscription => {
    compute(() => delivery_for(subscription, passage, buildable, allowance))
  })

  prove every at, subscription in subscriptions {
    if outcomes[at] is some(delivery) {
      is_addressed(delivery, passage, subscription)
        and is_justified(delivery.notice.reason, passage, subscription, buildable)
    } else {
      not is_touched(passage, subscription, buildable)
    }
  }

  outcomes.filter_map(delivery => delivery)
}

fn delivery_for(
  subscription: Subscription,
  passage: Passage,
  buildable: Variants,
  allowance: Size,
) -> Delivery? {
  // An editor gets a delivery whenever a buildable machine meets both conditions.
  claim if is_touched(passage, subscription, buildable) { result is not none }

  claim if result is some(delivery) {
    is_addressed(delivery, passage, subscription)
      and is_justified(delivery.notice.reason, passage, subscription, buildable)
  }

  // It's marked as undecided just when the solver gave up, and otherwise shows the solver's
  // example.
  claim if matching.judge(
    buildable, passage.condition, subscription.condition, allowance,
  ) returns found {
    match found {
      :example(machine) => result is some(delivery) and delivery.notice.reason.shows(machine)
      :undecided => result is some(delivery) and delivery.notice.reason is :undecided
      :impossible => result is none
    }
  }

  verdict = matching.judge(buildable, passage.condition, subscription.condition, allowance)
  reason: Reason = match verdict {
    :example(machine) => notice.example(machine)
    :undecided => :undecided
    :impossible => return none
  }

  Delivery {
    to: subscription.id,
    notice: Notice { manual: subscription.manual, passage: passage.wording, reason },
  }
}

fn check_memory() {
  if not config.has_memory_for_growth() { fail Refusal(:full, "the broker is short of memory") }
}

// Does long work on another thread, so that other clients are served meanwhile.
pub fn compute<R: Copy + Owned>(work: pure fn() -> R fails Refusal) -> R fails Refusal {
  cores.compute(work) else fail refusal.stopping()
}
