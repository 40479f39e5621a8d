// Works out what a publish or a withdrawal means for each subscription. That's done before it's
// saved, and so before a passage has its number.
import cores
import shared_state
import tasks
import ./condition { Condition }
import ./edition { Edition, Relation }
import ./formula { Machine }
import ./hub { Delivery, Shared, Subscription }
import ./matching { MachineSet }
import ./notice { Change, News, Notice, Reason, WrittenPassage }
import ./shelf { Receipt, Shelf }
import ./storage { SavedData }
import ./syntax
import ./worker { compute }

// What each subscription is matched against.
pub type Question {
  pub readonly edition: Edition,
  pub readonly relation: Relation,
  kept: Condition?,  // The kept passage's condition, or none if nothing is kept.
  pub readonly buildable: Frozen<MachineSet>,
  pub readonly allowance: Size,
}
  claim (@kept is none) == (@relation is :nothing_kept)
  claim if @relation is :duplicate | :new_text {
    @edition is :publish(passage) and identical(@kept, some(passage.condition))
  }
  claim if @relation.is_repeat() { @edition is :publish(_) and not @changes_machines() }
  claim if @edition is :publish(passage) and @relation is :rewording(wording) {
    shelf.means_the_same(wording, passage)
  }

// The kept passage is for some other machines than the new one, buildable or not.
spec fn Question.changes_machines(self) -> Bool {
  @edition is :publish(passage)
    and @kept is some(kept)
    and not kept.formula.is_equivalent(passage.condition.formula)
}

// Makes the change that the question is about.
pub fn Question.apply_to(self, edit passages: Shelf) -> Receipt {
  match @edition {
    :publish(passage) => passages.put(passage, @relation)
    :withdraw(name) => {
      passages.remove(name)
      :withdrawn
    }
  }
}

type Effect = reached(Frozen<WrittenPassage>, Frozen<Reason>) | lost | untouched

pub type Impact {
  pub readonly question: Question,
  pub readonly revision: Int,  // That of the rules that the question was made from.

  // Those that have been matched, from the oldest to the newest, and the effect on each.
  pub readonly subscriptions: List<Subscription> = [],
  effects: List<Effect> = [],
}
  claim @effects.size == @subscriptions.size
  claim every at, subscription in @subscriptions {
    @question.has_effect(subscription, @effects[at])
  }

// The result has no subscriptions yet.
pub fn Impact.new(edition: Edition, saved: SavedData, allowance: Size) -> Impact {
  claim if succeeds {
    identical(result.question.edition, edition)
      and result.question.allowance == allowance
      and result.is_current(saved)
      and saved.shelf.agrees_with(result.question.relation, edition)
      and saved.allows_just(result.question.buildable)
  }

  // The condition that's taken away is read from the kept passage's wording.
  claim if succeeds
      and result.question.relation is :rewording(wording)
        | :new_condition(wording)
        | :replacement(wording)
      and syntax.parse(wording) returns written {
    result.question.kept?.formula == written
  }

  // With the kept text, the same normal form always makes a repeat, as the same wording does.
  claim if succeeds and edition is :publish(passage) and result.question.kept is some(kept) {
    if result.question.relation is :new_condition(_) {
      not matching.is_rewording(kept, passage.condition)
    }
  }

  var relation = saved.shelf.relation_to(edition)
  kept = kept_condition(edition, relation)
  if relation is :new_condition(wording) and edition is :publish(passage) and kept is some(former) {
    is_equivalent = compute(() => matching.are_equivalent(former, passage.condition, allowance))
    prove if is_equivalent { former.formula.is_equivalent(passage.condition.formula) }
    if is_equivalent { relation = :rewording(wording) }
  }

  buildable = saved.buildable_machines()
  Impact {
    question: Question { edition, relation, kept, buildable, allowance },
    revision: saved.revision,
  }
}

// Reading a condition can be slow, so the new one stands in for one that has the same wording.
fn kept_condition(edition: Edition, relation: Relation) -> Condition? {
  match relation {
    :nothing_kept => none
    :duplicate | :new_text => {
      :publish(passage) = edition else panic("only a publish has a wording")
      passage.condition
    }
    :rewording(wording) | :new_condition(wording) | :replacement(wording) =>
      compute(() => shelf.parse(wording))
  }
}

// Returns whether what it was worked out from is still so.
pub fn Impact.is_current(self, saved: SavedData) -> Bool {
  // The relation still holds, unless it has moved between the two that take no condition away.
  claim if result {
    saved.revision == @revision
      and if @question.relation is :nothing_kept | :new_text {
        saved.shelf.agrees_with(:nothing_kept, @question.edition)
          or saved.shelf.agrees_with(:new_text, @question.edition)
      } else {
        saved.shelf.agrees_with(@question.relation, @question.edition)
      }
  }

  earlier = @question.relation
  saved.revision == @revision
    and earlier.is_matched_like(saved.shelf.relation_to(@question.edition, earlier))
}

// Matches each of the hub's subscriptions that hasn't been matched yet.
pub fn Impact.with_newcomers(self) -> Impact {
  claim if succeeds {
    identical(result, Impact {
      ..self,
      subscriptions: result.subscriptions,
      effects: result.effects,
    })
  }

  matched = Set.of(@subscriptions.map(subscription => subscription.id))
  newcomers = shared_state
    .read(Shared, hub => hub.all_subscriptions())
    .filter(subscription => not matched.has(subscription.id))

  effects = @question.effects_on(newcomers)
  Impact { ..self, subscriptions: @subscriptions + newcomers, effects: @effects + effects }
}

fn Question.effects_on(self, subscriptions: [Subscription]) -> List<Effect> {
  claim if succeeds {
    result.size == subscriptions.size
      and every at, subscription in subscriptions { @has_effect(subscription, result[at]) }
  }

  if @changes_nothing() { return subscriptions.map(_ => :untouched) }
  tasks.map(subscriptions, max_tasks: cores.count(), subscription => {
    compute(() => @effect_on(subscription))
  })
}

// Returns whether it's a repeat that can't move the passage into a manual or out of one.
// That saves matching it, when a tool exports all of its passages in its own words.
fn Question.changes_nothing(self) -> Bool {
  claim if @relation is :duplicate { result }
  claim if result { @relation.is_repeat() }

  // Matching either condition would give the same verdict, whatever the manual.
  claim every covered: Condition {
    if result
        and @edition is :publish(passage)
        and @kept is some(kept)
        and matching.judge(@buildable, kept, covered, @allowance) returns before
        and matching.judge(@buildable, passage.condition, covered, @allowance) returns after {
      identical(before, after)
    }
  }

  if @relation is :duplicate { return true }
  @relation is :rewording(_)
    and @edition is :publish(passage)
    and @kept is some(kept)
    and kept.diagram is not none
    and kept.diagram == passage.condition.diagram
    and kept.variant_list == passage.condition.variant_list
}

// The machine can be built, is in the manual, and could include a passage that has this condition.
spec fn Question.fits(
  self,
  machine: Machine,
  passage: Condition,
  subscription: Subscription,
) -> Bool {
  matching.meets_all(@buildable.conditions, machine)
    and subscription.condition.formula.holds(machine)
    and passage.formula.holds(machine)
}

spec fn Question.is_in(self, passage: Condition, subscription: Subscription) -> Bool {
  any machine: Machine { @fits(machine, passage, subscription) }
}

// A buildable machine in the manual could include the new passage.
spec fn Question.touches(self, subscription: Subscription) -> Bool {
  @edition is :publish(passage) and @is_in(passage.condition, subscription)
}

// One could include the passage that it replaces.
spec fn Question.touched_before(self, subscription: Subscription) -> Bool {
  @kept is some(kept) and @is_in(kept, subscription)
}

// The solver finds an example for such a passage in the manual, or gives up.
spec fn Question.reaches(self, passage: Condition, subscription: Subscription) -> Bool {
  matching.judge(@buildable, passage, subscription.condition, @allowance) is not :impossible
}

// It's a repeat, and the passage is in the manual afterwards just if it was before.
spec fn Question.stays(self, subscription: Subscription) -> Bool {
  @changes_nothing()
    or (@relation.is_repeat()
      and @edition is :publish(passage)
      and @kept is some(kept)
      and @reaches(kept, subscription) == @reaches(passage.condition, subscription))
}

spec fn Question.justifies(
  self,
  written: WrittenPassage,
  reason: Reason,
  subscription: Subscription,
) -> Bool {
  @edition is :publish(passage)
    and identical(written, passage.written.value)
    and not (@relation.is_repeat() and @touched_before(subscription))
    and (reason is :undecided or any machine: Machine {
      reason.shows(machine) and @fits(machine, passage.condition, subscription)
    })
}

spec fn Question.has_effect(self, subscription: Subscription, effect: Effect) -> Bool {
  if @stays(subscription) { return effect is :untouched }
  match effect {
    :reached(written, reason) => @justifies(written, reason, subscription)
    :lost => not @touches(subscription)
    :untouched => not @touches(subscription) and not @touched_before(subscription)
  }
}

fn Question.effect_on(self, subscription: Subscription) -> Effect {
  proved require not @changes_nothing()
  claim @has_effect(subscription, result)

  // It's marked as undecided just when the solver gave up, and otherwise shows the solver's
  // example.
  claim if @edition is :publish(passage)
      and not @stays(subscription)
      and matching.judge(
        @buildable, passage.condition, subscription.condition, @allowance,
      ) returns found {
    match found {
      :example(machine) => result is :reached(_, reason) and reason.shows(machine)
      :undecided => result is :reached(_, :undecided)
      :impossible => result is not :reached(_, _)
    }
  }

  // A manual loses just a passage that had an example or was undecided, and now has neither.
  claim if @relation is :nothing_kept | :new_text { result is not :lost }
  claim if @kept is some(kept)
      and matching.judge(@buildable, kept, subscription.condition, @allowance) returns found {
    (result is :lost)
      == (found is not :impossible and result is not :reached(_, _) and not @stays(subscription))
  }

  covered = subscription.condition
  if @edition is :publish(passage)
      and reason_for(@buildable, passage.condition, covered, @allowance) is some(reason) {
    // A repeat goes only to a manual that the old wording ruled out, where this one is undecided.
    if @relation.is_repeat() and @kept_reaches(covered) { return :untouched }
    return :reached(passage.written, Frozen.of(reason))
  }

  // If only the text is new, the kept condition has just been ruled out too.
  if @relation is not :new_text and @kept_reaches(covered) { :lost } else { :untouched }
}

fn Question.kept_reaches(self, covered: Condition) -> Bool {
  @kept is some(kept) and matching.judge(@buildable, kept, covered, @allowance) is not :impossible
}

// Says why a passage is in a manual, or returns none if it isn't.
pub fn reason_for(
  buildable: MachineSet,
  passage: Condition,
  covered: Condition,
  allowance: Size,
) -> Reason? {
  match matching.judge(buildable, passage, covered, allowance) {
    :example(machine) => notice.example(machine)
    :undecided => :undecided
    :impossible => none
  }
}

// ## The notices

spec fn Question.is_right(
  self,
  delivery: Delivery,
  subscription: Subscription,
  number: Int?,
) -> Bool {
  delivery.to == subscription.id
    and not @stays(subscription)
    and delivery.notice.manual == subscription.manual
    and match delivery.notice.news {
      :change(change) =>
        change.number == number and @justifies(change.passage, change.reason, subscription)
      :gone(name) => name == @edition.name() and not @touches(subscription)
      :recheck => false
    }
}

// A manual that could include the new passage gets it, and one that could include only the old one
// is told that it's gone, unless a repeat leaves that manual as it was.
pub spec fn Impact.misses_nobody(self, deliveries: [Delivery], number: Int?) -> Bool {
  every subscription in @subscriptions {
    if (@question.touches(subscription) or @question.touched_before(subscription))
        and not @question.stays(subscription) {
      any delivery in deliveries { @question.is_right(delivery, subscription, number) }
    }
  }
}

pub spec fn Impact.misleads_nobody(self, deliveries: [Delivery], number: Int?) -> Bool {
  every delivery in deliveries {
    any subscription in @subscriptions { @question.is_right(delivery, subscription, number) }
  }
}

// `number` is the one on the shelf's receipt, and so is none for a withdrawal.
pub fn Impact.deliveries(self, number: Int?) -> List<Delivery> {
  claim @misses_nobody(result, number) and @misleads_nobody(result, number)

  // If the passage is now for other machines, every manual that either condition fits is told.
  claim every subscription in @subscriptions {
    if @question.changes_machines()
        and (@question.touches(subscription) or @question.touched_before(subscription)) {
      any delivery in result { @question.is_right(delivery, subscription, number) }
    }
  }

  // The very same passage again, with the kept text and the kept wording, is told to nobody.
  claim if @question.relation is :duplicate { result.is_empty() }

  var deliveries = List<Delivery>()
  for at, subscription in @subscriptions {
    news: News = match @effects[at] {
      :reached(passage, reason) => :change(Change {
        passage,
        number: number else panic("only a publish reaches a manual, and it has a number"),
        reason,
      })
      :lost => :gone(@question.edition.name())
      :untouched => continue
    }

    deliveries.push(Delivery {
      to: subscription.id,
      notice: Notice { manual: subscription.manual, news },
    })
  }

  deliveries
}
