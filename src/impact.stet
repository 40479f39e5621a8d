// Works out what a publish or a withdrawal means for each subscription. That's done before it's
// saved, and so before a passage has its number.
import cores
import shared_state
import tasks
import ./condition { Condition }
import ./formula { Machine }
import ./hub { Delivery, Shared, Subscription }
import ./matching { MachineSet }
import ./notice { Change, News, Notice, Passage, Reason, WrittenPassage }
import ./protocol { Name }
import ./shelf
import ./storage { SavedData }
import ./syntax
import ./worker { compute }

pub type Edition = publish(Passage) | withdraw(Name)

fn Edition.name(self) -> Name {
  match self {
    :publish(passage) => passage.written.name
    :withdraw(name) => name
  }
}

// The kept condition that this takes away, if any. Most publishes change only the text, and then no
// manual can lose the passage.
fn Edition.replaced_condition(self, saved: SavedData) -> Text? {
  kept = try saved.shelf.condition_of(@name())
  if self is :publish(passage) and passage.condition.text == kept { none } else { kept }
}

fn Edition.has_kept_text(self, saved: SavedData) -> Bool {
  claim result
    == (self is :publish(passage)
      and saved.shelf.passages.row(passage.written.name)?.text == passage.written.text)

  self is :publish(passage) and saved.shelf.has_text_of(passage.written)
}

// What each subscription is matched against.
pub data Question {
  edition: Edition,
  is_repeat: Bool,
  replaced: Condition?,
  buildable: Frozen<MachineSet>,
  allowance: Size,
}

// The kept passage is for some other machines than the new one, buildable or not.
spec fn Question.changes_machines(self) -> Bool {
  @edition is :publish(passage)
    and @replaced is some(replaced)
    and not replaced.formula.is_equivalent(passage.condition.formula)
}

type Effect = reached(Frozen<WrittenPassage>, Frozen<Reason>) | lost | untouched

pub type Impact {
  pub readonly question: Question,

  // What the question was made from.
  pub readonly revision: Int,
  replaced_text: Text?,
  has_kept_text: Bool,

  // Those that have been matched, from the oldest to the newest, and the effect on each.
  pub readonly subscriptions: List<Subscription> = [],
  effects: List<Effect> = [],
}
  claim if @question.is_repeat { @has_kept_text and not @question.changes_machines() }
  claim if @question.edition is :publish(passage) and @replaced_text is some(text) {
    if @question.is_repeat { shelf.means_the_same(text, passage) }
  }
  claim @effects.size == @subscriptions.size
  claim every at, subscription in @subscriptions {
    @question.has_effect(subscription, @effects[at])
  }

// The result has no subscriptions yet.
pub fn Impact.new(edition: Edition, saved: SavedData, allowance: Size) -> Impact {
  claim if succeeds {
    identical(result.question.edition, edition)
      and result.question.allowance == allowance
      and result.is_current(saved)
      and saved.allows_just(result.question.buildable)
  }

  // What's replaced is the kept passage's condition, unless the new one is worded the same.
  claim if succeeds {
    kept = saved.shelf.passages.row(edition.name())?.condition
    if kept is some(text)
        and not (edition is :publish(passage) and passage.condition.text == text) {
      result.question.replaced is some(replaced)
        and if syntax.parse(text) returns written { replaced.formula == written }
    } else {
      result.question.replaced is none
    }
  }

  // With the kept text, the same wording or the same normal form always makes a repeat.
  claim if succeeds and edition is :publish(passage) and edition.has_kept_text(saved) {
    if result.question.replaced is some(replaced) {
      if matching.is_rewording(replaced, passage.condition) { result.question.is_repeat }
    } else {
      result.question.is_repeat
    }
  }

  replaced_text = edition.replaced_condition(saved)
  replaced: Condition? = if replaced_text is some(text) {
    compute(() => shelf.parse(text))
  } else {
    none
  }

  has_kept_text = edition.has_kept_text(saved)
  is_repeat = if has_kept_text and edition is :publish(passage) and replaced is some(kept) {
    compute(() => matching.are_equivalent(kept, passage.condition, allowance))
  } else {
    has_kept_text
  }

  buildable = saved.buildable_machines()
  Impact {
    question: Question { edition, is_repeat, replaced, buildable, allowance },
    revision: saved.revision,
    replaced_text,
    has_kept_text,
  }
}

// The kept condition, if this repeats it in other words.
pub fn Impact.equivalent_text(self) -> Text? {
  if @question.is_repeat { @replaced_text } else { none }
}

// Returns whether what it was worked out from is still so.
pub fn Impact.is_current(self, saved: SavedData) -> Bool {
  saved.revision == @revision
    and @question.edition.replaced_condition(saved) == @replaced_text
    and @question.edition.has_kept_text(saved) == @has_kept_text
}

// Matches each of the hub's subscriptions that hasn't been matched yet.
pub fn Impact.with_newcomers(self) -> Impact {
  claim if succeeds {
    identical(result, Impact {
      ..self,
      subscriptions: result.subscriptions,
      effects: result.effects,
    })
  }

  matched = Set.of(@subscriptions.map(subscription => subscription.id))
  newcomers = shared_state
    .read(Shared, hub => hub.all_subscriptions())
    .filter(subscription => not matched.has(subscription.id))

  effects = @question.effects_on(newcomers)
  Impact { ..self, subscriptions: @subscriptions + newcomers, effects: @effects + effects }
}

fn Question.effects_on(self, subscriptions: [Subscription]) -> List<Effect> {
  claim if succeeds {
    result.size == subscriptions.size
      and every at, subscription in subscriptions { @has_effect(subscription, result[at]) }
  }

  if @changes_nothing() { return subscriptions.map(_ => :untouched) }
  tasks.map(subscriptions, max_tasks: cores.count(), subscription => {
    compute(() => @effect_on(subscription))
  })
}

// Returns whether it's a repeat that can't move the passage into a manual or out of one.
// That saves matching it, when a tool exports all of its passages in its own words.
fn Question.changes_nothing(self) -> Bool {
  claim if @replaced is none { result == (@is_repeat and @edition is :publish(_)) }
  claim if result { @is_repeat and @edition is :publish(_) }

  // Matching either condition would give the same verdict, whatever the manual.
  claim every covered: Condition {
    if result
        and @edition is :publish(passage)
        and @replaced is some(replaced)
        and matching.judge(@buildable, replaced, covered, @allowance) returns before
        and matching.judge(@buildable, passage.condition, covered, @allowance) returns after {
      identical(before, after)
    }
  }

  :publish(passage) = @edition else return false
  replaced = @replaced else return @is_repeat
  @is_repeat
    and replaced.diagram is not none
    and replaced.diagram == passage.condition.diagram
    and replaced.variant_list == passage.condition.variant_list
}

// The machine can be built, is in the manual, and could include a passage that has this condition.
spec fn Question.fits(
  self,
  machine: Machine,
  passage: Condition,
  subscription: Subscription,
) -> Bool {
  matching.meets_all(@buildable.conditions, machine)
    and subscription.condition.formula.holds(machine)
    and passage.formula.holds(machine)
}

spec fn Question.is_in(self, passage: Condition, subscription: Subscription) -> Bool {
  any machine: Machine { @fits(machine, passage, subscription) }
}

// A buildable machine in the manual could include the new passage.
spec fn Question.touches(self, subscription: Subscription) -> Bool {
  @edition is :publish(passage) and @is_in(passage.condition, subscription)
}

// One could include the passage that it replaces.
spec fn Question.touched_before(self, subscription: Subscription) -> Bool {
  @replaced is some(replaced) and @is_in(replaced, subscription)
}

// The solver finds an example for such a passage in the manual, or gives up.
spec fn Question.reaches(self, passage: Condition, subscription: Subscription) -> Bool {
  matching.judge(@buildable, passage, subscription.condition, @allowance) is not :impossible
}

// It's a repeat, and the passage is in the manual afterwards just if it was before.
spec fn Question.stays(self, subscription: Subscription) -> Bool {
  @changes_nothing()
    or (@is_repeat
      and @edition is :publish(passage)
      and @replaced is some(replaced)
      and @reaches(replaced, subscription) == @reaches(passage.condition, subscription))
}

spec fn Question.justifies(
  self,
  written: WrittenPassage,
  reason: Reason,
  subscription: Subscription,
) -> Bool {
  @edition is :publish(passage)
    and identical(written, passage.written.value)
    and not (@is_repeat and @touched_before(subscription))
    and (reason is :undecided or any machine: Machine {
      reason.shows(machine) and @fits(machine, passage.condition, subscription)
    })
}

spec fn Question.has_effect(self, subscription: Subscription, effect: Effect) -> Bool {
  if @stays(subscription) { return effect is :untouched }
  match effect {
    :reached(written, reason) => @justifies(written, reason, subscription)
    :lost => not @touches(subscription)
    :untouched => not @touches(subscription) and not @touched_before(subscription)
  }
}

fn Question.effect_on(self, subscription: Subscription) -> Effect {
  proved require not @changes_nothing()
  claim @has_effect(subscription, result)

  // It's marked as undecided just when the solver gave up, and otherwise shows the solver's
  // example.
  claim if @edition is :publish(passage)
      and not @stays(subscription)
      and matching.judge(
        @buildable, passage.condition, subscription.condition, @allowance,
      ) returns found {
    match found {
      :example(machine) => result is :reached(_, reason) and reason.shows(machine)
      :undecided => result is :reached(_, :undecided)
      :impossible => result is not :reached(_, _)
    }
  }

  // A manual loses just a passage that had an example or was undecided, and now has neither.
  claim if @replaced is none { result is not :lost }
  claim if @replaced is some(replaced)
      and matching.judge(@buildable, replaced, subscription.condition, @allowance) returns found {
    (result is :lost)
      == (found is not :impossible and result is not :reached(_, _) and not @stays(subscription))
  }

  covered = subscription.condition
  if @edition is :publish(passage)
      and reason_for(@buildable, passage.condition, covered, @allowance) is some(reason) {
    // A repeat goes only to a manual that the old wording ruled out, where this one is undecided.
    if @is_repeat and @replaced_reaches(covered) { return :untouched }
    return :reached(passage.written, Frozen.of(reason))
  }

  if @replaced_reaches(covered) { :lost } else { :untouched }
}

fn Question.replaced_reaches(self, covered: Condition) -> Bool {
  @replaced is some(replaced)
    and matching.judge(@buildable, replaced, covered, @allowance) is not :impossible
}

// Says why a passage is in a manual, or returns none if it isn't.
pub fn reason_for(
  buildable: MachineSet,
  passage: Condition,
  covered: Condition,
  allowance: Size,
) -> Reason? {
  match matching.judge(buildable, passage, covered, allowance) {
    :example(machine) => notice.example(machine)
    :undecided => :undecided
    :impossible => none
  }
}

// ## The notices

spec fn Question.is_right(
  self,
  delivery: Delivery,
  subscription: Subscription,
  number: Int?,
) -> Bool {
  delivery.to == subscription.id
    and not @stays(subscription)
    and delivery.notice.manual == subscription.manual
    and match delivery.notice.news {
      :change(change) =>
        change.number == number and @justifies(change.passage, change.reason, subscription)
      :gone(name) => name == @edition.name() and not @touches(subscription)
      :recheck => false
    }
}

// A manual that could include the new passage gets it, and one that could include only the old one
// is told that it's gone, unless a repeat leaves that manual as it was.
pub spec fn Impact.misses_nobody(self, deliveries: [Delivery], number: Int?) -> Bool {
  every subscription in @subscriptions {
    if (@question.touches(subscription) or @question.touched_before(subscription))
        and not @question.stays(subscription) {
      any delivery in deliveries { @question.is_right(delivery, subscription, number) }
    }
  }
}

pub spec fn Impact.misleads_nobody(self, deliveries: [Delivery], number: Int?) -> Bool {
  every delivery in deliveries {
    any subscription in @subscriptions { @question.is_right(delivery, subscription, number) }
  }
}

// `number` is the one on the shelf's receipt, and so is none for a withdrawal.
pub fn Impact.deliveries(self, number: Int?) -> List<Delivery> {
  claim @misses_nobody(result, number) and @misleads_nobody(result, number)

  // If the passage is now for other machines, every manual that either condition fits is told.
  claim every subscription in @subscriptions {
    if @question.changes_machines()
        and (@question.touches(subscription) or @question.touched_before(subscription)) {
      any delivery in result { @question.is_right(delivery, subscription, number) }
    }
  }

  // The very same passage again, with the kept text and the kept wording, is told to nobody.
  claim if @question.edition is :publish(_) and @question.is_repeat and @question.replaced is none {
    result.is_empty()
  }

  var deliveries = List<Delivery>()
  for at, subscription in @subscriptions {
    news: News = match @effects[at] {
      :reached(passage, reason) => :change(Change {
        passage,
        number: number else panic("only a publish reaches a manual, and it has a number"),
        reason,
      })
      :lost => :gone(@question.edition.name())
      :untouched => continue
    }

    deliveries.push(Delivery {
      to: subscription.id,
      notice: Notice { manual: subscription.manual, news },
    })
  }

  deliveries
}
