// Works out what a publish means for each subscription. That's done before the publish is saved,
// and so before it has a number.
import cores
import shared_state
import tasks
import ./broker { compute }
import ./formula { Machine }
import ./hub { Delivery, Hub, Shared, Subscription }
import ./matching { Variants }
import ./notice { Notice, Passage, Reason }
import ./rulebook { Rulebook }

// What each subscription is matched against.
pub data Question { passage: Passage, buildable: Frozen<Variants>, allowance: Size }

type Effect = reached(Reason) | untouched

pub type Impact {
  pub readonly question: Question,
  pub readonly revision: Int,  // Of the rules.

  // Those that have been matched, from the oldest to the newest, and the effect on each.
  pub readonly subscriptions: List<Subscription> = [],
  effects: List<Effect> = [],
}
  claim @effects.size == @subscriptions.size
  claim every at, subscription in @subscriptions {
    @question.has_effect(subscription, @effects[at])
  }

// The result has no subscriptions yet.
pub fn Impact.new(passage: Passage, rules: Rulebook, allowance: Size) -> Impact {
  claim if succeeds {
    identical(result.question.passage, passage)
      and result.question.allowance == allowance
      and result.revision == rules.revision
      and rules.allows_just(result.question.buildable)
  }

  buildable = broker.buildable_variants(rules)
  Impact { question: Question { passage, buildable, allowance }, revision: rules.revision }
}

// Returns whether what it was worked out from is still so.
pub fn Impact.is_current(self, rules: Rulebook) -> Bool { rules.revision == @revision }

// Matches each of the hub's subscriptions that hasn't been matched yet.
pub fn Impact.with_newcomers(self) -> Impact {
  claim if succeeds {
    identical(result.question, @question) and result.revision == @revision
  }

  matched = Set.of(@subscriptions.map(subscription => subscription.id))
  newcomers = shared_state
    .read(Shared, hub => hub.all_subscriptions())
    .filter(subscription => not matched.has(subscription.id))

  question = @question
  effects = tasks.map(newcomers, max_tasks: cores.count(), subscription => {
    compute(() => question.effect_on(subscription))
  })

  Impact { ..self, subscriptions: @subscriptions + newcomers, effects: @effects + effects }
}

// The machine can be built, is in the manual, and could include the passage.
spec fn Question.fits(self, machine: Machine, subscription: Subscription) -> Bool {
  matching.meets_all(@buildable.conditions, machine)
    and subscription.condition.formula.holds(machine)
    and @passage.condition.formula.holds(machine)
}

spec fn Question.touches(self, subscription: Subscription) -> Bool {
  any machine: Machine { @fits(machine, subscription) }
}

spec fn Question.justifies(self, reason: Reason, subscription: Subscription) -> Bool {
  reason is :undecided
    or any machine: Machine { reason.shows(machine) and @fits(machine, subscription) }
}

// An editor gets the passage whenever a buildable machine meets both conditions.
spec fn Question.has_effect(self, subscription: Subscription, effect: Effect) -> Bool {
  if effect is :reached(reason) {
    @justifies(reason, subscription)
  } else {
    not @touches(subscription)
  }
}

fn Question.effect_on(self, subscription: Subscription) -> Effect {
  claim @has_effect(subscription, result)

  // It's marked as undecided just when the solver gave up, and otherwise shows the solver's
  // example.
  claim if matching.judge(
    @buildable, @passage.condition, subscription.condition, @allowance,
  ) returns found {
    match found {
      :example(machine) => result is :reached(reason) and reason.shows(machine)
      :undecided => result is :reached(:undecided)
      :impossible => result is not :reached(_)
    }
  }

  match matching.judge(@buildable, @passage.condition, subscription.condition, @allowance) {
    :example(machine) => :reached(notice.example(machine))
    :undecided => :reached(:undecided)
    :impossible => :untouched
  }
}

// ## The notices

spec fn Question.is_sent(
  self,
  delivery: Delivery,
  subscription: Subscription,
  number: Int,
) -> Bool {
  delivery.to == subscription.id
    and delivery.notice.manual == subscription.manual
    and identical(delivery.notice.passage, @passage.wording)
    and delivery.notice.number == number
}

pub spec fn Impact.misses_nobody(self, deliveries: [Delivery], number: Int) -> Bool {
  every subscription in @subscriptions {
    if @question.touches(subscription) {
      any delivery in deliveries { @question.is_sent(delivery, subscription, number) }
    }
  }
}

pub spec fn Impact.misleads_nobody(self, deliveries: [Delivery], number: Int) -> Bool {
  every delivery in deliveries {
    any subscription in @subscriptions {
      @question.is_sent(delivery, subscription, number)
        and @question.justifies(delivery.notice.reason, subscription)
    }
  }
}

pub fn Impact.deliveries(self, number: Int) -> List<Delivery> {
  claim @misses_nobody(result, number) and @misleads_nobody(result, number)

  var deliveries = List<Delivery>()
  for at, subscription in @subscriptions {
    :reached(reason) = @effects[at] else continue
    notice = Notice {
      manual: subscription.manual,
      passage: @question.passage.wording,
      number,
      reason,
    }

    deliveries.push(Delivery { to: subscription.id, notice })
  }

  deliveries
}
