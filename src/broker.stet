// Carries out the requests that need the solver.
import cores
import shared_state
import tasks
import server/config
import ./hub { Delivery, Shared, Subscription, Tally }
import ./matching { Variants }
import ./notice { Notice, Passage, Reason }
import ./refusal { Refusal }

// Sends a passage to each subscription that it could touch. If it fails, nobody gets the passage.
pub fn publish(passage: Frozen<Passage>, allowance: Size) -> Tally {
  if not config.has_memory_for_growth() { fail Refusal(:full, "the broker is short of memory") }
  subscriptions = shared_state.read(Shared, hub => hub.all_subscriptions())
  buildable = Frozen.of(Variants.of([]))
  deliveries = tasks.map(subscriptions, max_tasks: cores.count(), subscription => {
    compute(() => delivery_for(subscription, passage, buildable, allowance))
  })

  shared_state.change(Shared, (hub, tx) => hub.deliver(edit tx, deliveries.filter_map(it => it)))
}

fn delivery_for(
  subscription: Subscription,
  passage: Frozen<Passage>,
  buildable: Variants,
  allowance: Size,
) -> Delivery? {
  verdict = matching.judge(buildable, passage.condition, subscription.condition, allowance)
  reason: Reason = match verdict {
    :example(machine) => notice.example(machine)
    :undecided => :undecided
    :impossible => return none
  }

  Delivery { to: subscription.id, notice: Notice { manual: subscription.manual, passage, reason } }
}

// Does long work on another thread, so that other clients are served meanwhile.
pub fn compute<R: Copy + Owned>(work: pure fn() -> R fails Refusal) -> R fails Refusal {
  cores.compute(work) else fail Refusal(:down, "the broker is stopping")
}
