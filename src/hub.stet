// The connected clients, their subscriptions and outboxes, and what they have been told so far.
import shared_state { SharedState, Table, Tx, Visitor }
import tasks
import ./condition { Condition }
import ./notice { Notice }
import ./outbox { Outbox }
import ./protocol { Name }
import ./refusal { Refusal }
import ./storage { SavedData }

const max_subscriptions = 2_000
const max_subscriptions_per_client = 64
const max_backlog = 8 << 20  // In bytes.
const outbox_filled = tasks.Notify.new()

// Neither kind of id is ever used twice.
pub type ClientId = distinct Int
pub type SubscriptionId = distinct Int

// Only the hub can make one, so two that have the same id are the same.
pub type Subscription {
  pub readonly id: SubscriptionId,
  pub readonly client: ClientId,
  pub readonly manual: Name,
  pub readonly condition: Condition,
}

pub data Delivery { to: SubscriptionId, notice: Notice }

// How many subscriptions a passage was sent to, for each reason.
pub data Tally { matched: Size = 0, undecided: Size = 0 }

// A subscription, and the rules and passages as they were when `place` notices were waiting for its
// editor.
pub data View { subscription: Subscription, saved: Frozen<SavedData>, place: Size }

type Client {
  manuals: Map<Name, SubscriptionId> = Map(),
  outbox: Outbox = Outbox(),

  // Once a client has missed a notice it gets no more, so what it did get has no gaps.
  is_behind: Bool = false,
}

pub type Hub {
  clients: Table<ClientId, Client> = Table(),
  subscriptions: Table<SubscriptionId, Subscription> = Table(),
  last_id: Int = 0,

  // The subscriptions that have been given their contents, and have had no RECHECK since.
  listed: Table<SubscriptionId, ()> = Table(),

  // What was saved when notices were last queued. The store can be one change ahead of this.
  announced: Frozen<SavedData>,

  // The saves that have begun since then, and aren't known to have failed.
  open_saves: Int = 0,
}
  // The subscriptions are just those that the connected clients list under their manuals.
  claim every id: SubscriptionId {
    if @subscriptions.get(id) is some(subscription) {
      subscription.id == id
        and Int(id) <= @last_id
        and @clients.get(subscription.client) is some(owner)
        and owner.manuals.get(subscription.manual) == id
    }
  }
  claim every client: ClientId {
    if @clients.get(client) is some(owner) {
      Int(client) <= @last_id and every manual, id in owner.manuals {
        @subscriptions.get(id) is some(subscription)
          and subscription.client == client
          and subscription.manual == manual
      }
    }
  }

  // A subscription ends only if its editor unsubscribes or leaves, and it never changes.
  claim every pub method except [unsubscribe, leave] {
    every id: SubscriptionId {
      if (old self).subscriptions.has(id) {
        identical(@subscriptions.get(id), (old self).subscriptions.get(id))
      }
    }
  }

  // Nor is a client lost, or a notice that's waiting for one.
  claim every pub method except [advance, deliver, take_notices, leave] {
    every client: ClientId { @keeps(client, old self) }
  }

// A client that was connected earlier still is, and is no more or less up to date.
spec fn Hub.keeps(self, client: ClientId, earlier: Hub) -> Bool {
  if earlier.clients.get(client) is some(before) {
    @clients.get(client) is some(after)
      and identical(after.outbox, before.outbox)
      and after.is_behind == before.is_behind
  }
}

pub shared port Shared = SharedState<Hub>

pub fn new(saved: Frozen<SavedData>) -> SharedState<Hub> {
  shared_state.new(Hub { announced: saved }, Hub.visit_tables)
}

fn Hub.visit_tables(edit self, edit visitor: Visitor) {
  // The library calls this between changes, and it loses nothing either.
  claim every id: SubscriptionId {
    identical(@subscriptions.get(id), (old self).subscriptions.get(id))
  }

  claim every client: ClientId {
    if (old self).clients.get(client) is some(before) {
      @clients.get(client) is some(after)
        and identical(after.outbox.notices, before.outbox.notices)
        and after.is_behind == before.is_behind
    }
  }

  @clients.visit_with_rows(edit visitor, Client.visit_tables)
  @subscriptions.visit(edit visitor)
  @listed.visit(edit visitor)
}

fn Client.visit_tables(edit self, edit visitor: Visitor) { @outbox.visit_tables(edit visitor) }

fn Hub.new_id(edit self) -> Int {
  @last_id += 1
  @last_id
}

pub fn Hub.join(edit self) -> ClientId {
  client = ClientId(@new_id())
  @clients.put(client, Client {})
  client
}

pub fn Hub.leave(edit self, client: ClientId) {
  // It ends all of this client's subscriptions, and nobody else's.
  claim every id: SubscriptionId {
    if (old self).subscriptions.get(id) is some(had) and had.client != client {
      identical(@subscriptions.get(id), some(had))
    } else {
      not @subscriptions.has(id)
    }
  }

  claim every other: ClientId { other == client or @keeps(other, old self) }

  ended = @clients.at(client).manuals.values()
  for at, ending in ended {
    invariant every id: SubscriptionId {
      identical(
        @subscriptions.get(id),
        if ended[..at].has(id) { none } else { (old self).subscriptions.get(id) },
      )
    }

    @subscriptions.remove(ending)
    @listed.remove(ending)
  }

  @clients.remove(client)
}

// ## Subscriptions

pub fn Hub.subscribe(edit self, client: ClientId, manual: Name, condition: Condition) {
  claim if succeeds {
    @subscriptions.get(SubscriptionId(@last_id)) is some(added)
      and added.client == client
      and added.manual == manual
      and identical(added.condition, condition)
  }

  id = SubscriptionId(@new_id())
  edit manuals = @clients.at_to_edit(client).manuals
  if manuals.has(manual) { fail Refusal(:exists, "you already subscribe for {manual}") }
  if manuals.size >= max_subscriptions_per_client {
    fail Refusal(:full, "a connection may have {max_subscriptions_per_client} subscriptions")
  }

  if @subscriptions.size() >= max_subscriptions {
    fail Refusal(:full, "the broker has {max_subscriptions} subscriptions")
  }

  manuals[manual] = id
  @subscriptions.put(id, Subscription { id, client, manual, condition })
}

pub fn Hub.unsubscribe(edit self, client: ClientId, manual: Name) {
  // It ends this client's subscription for the manual, and no other.
  claim every id: SubscriptionId {
    if (old self).subscriptions.get(id) is some(had)
        and (had.client != client or had.manual != manual) {
      identical(@subscriptions.get(id), some(had))
    } else {
      not @subscriptions.has(id)
    }
  }

  id = @clients.at_to_edit(client).manuals.swap_remove(manual) else fail no_such_manual(manual)
  @subscriptions.remove(id)
  @listed.remove(id)
}

fn no_such_manual(manual: Name) -> Refusal { Refusal(:missing, "you don't subscribe for {manual}") }

pub fn Hub.view(self, client: ClientId, manual: Name) -> View {
  claim if succeeds {
    identical(@subscriptions.get(result.subscription.id), some(result.subscription))
      and result.subscription.client == client
      and result.subscription.manual == manual
      and identical(result.saved, @announced)
      and result.place == @clients.at(client).outbox.notices.size
      and not @clients.at(client).is_behind
  }

  editor = @clients.at(client)
  id = editor.manuals.get(manual) else fail no_such_manual(manual)
  if editor.is_behind { fail Refusal(:down, "you have missed some notices") }
  View { subscription: @subscriptions.at(id), saved: @announced, place: editor.outbox.size() }
}

// Like `view`, but the next change to the rules sends the subscription a RECHECK.
pub fn Hub.view_to_list(edit self, client: ClientId, manual: Name) -> View {
  claim if succeeds {
    identical(result, (old self).view(client, manual)) and @listed.has(result.subscription.id)
  }

  view = @view(client, manual)
  @listed.put(view.subscription.id, ())
  view
}

// Returns a RECHECK for each subscription that's due one, which it then no longer is.
pub fn Hub.take_rechecks(edit self) -> List<Delivery> {
  claim every id: SubscriptionId {
    if @subscriptions.has(id) and (old @listed).has(id) {
      not @listed.has(id) and any delivery in result { delivery.to == id }
    }
  }

  claim every delivery in result {
    delivery.notice.news is :recheck
      and (old @listed).has(delivery.to)
      and @subscriptions.get(delivery.to)?.manual == delivery.notice.manual
  }

  due = @all_subscriptions().filter(subscription => @listed.has(subscription.id))
  for at, subscription in due {
    invariant every done in due[..at] { not @listed.has(done.id) }

    @listed.remove(subscription.id)
  }

  due.map(subscription => {
    Delivery { to: subscription.id, notice: Notice { manual: subscription.manual, news: :recheck } }
  })
}

// Lists them from the oldest to the newest.
pub fn Hub.all_subscriptions(self) -> List<Subscription> {
  claim every id: SubscriptionId {
    if @subscriptions.get(id) is some(subscription) {
      any listed in result { identical(listed, subscription) }
    }
  }

  claim every listed in result { identical(@subscriptions.get(listed.id), some(listed)) }

  ids = @subscriptions.keys().sorted()
  prove every id: SubscriptionId {
    if @subscriptions.has(id) { ids.has(id) }
  }

  ids.map(id => @subscriptions.at(id))
}

// Returns whether every subscription is among these.
pub fn Hub.has_only(self, listed: [Subscription]) -> Bool {
  claim result == every id: SubscriptionId {
    if @subscriptions.has(id) {
      any subscription in listed { subscription.id == id }
    }
  }

  listed_ids = Set.of(listed.map(subscription => subscription.id))
  ids = @subscriptions.keys()
  prove every id: SubscriptionId {
    if @subscriptions.has(id) { ids.has(id) }
  }

  prove every id in ids { @subscriptions.has(id) }

  ids.all(id => listed_ids.has(id))
}

// ## Outboxes

// This is woken when a client has something new to be sent.
pub fn news_for(client: ClientId) -> tasks.Notify { outbox_filled.derive(Int(client)) }

// The notices of the deliveries that are for one of a client's subscriptions, in the same order.
spec fn Hub.notices_for(self, client: ClientId, deliveries: [Delivery]) -> [Notice] {
  deliveries
    .filter(delivery => @subscriptions.get(delivery.to)?.client == client)
    .map(delivery => delivery.notice)
}

spec fn Hub.has_delivered(self, client: ClientId, deliveries: [Delivery], earlier: Hub) -> Bool {
  before = earlier.clients.get(client) else return true
  after = @clients.get(client) else return false
  due = earlier.notices_for(client, deliveries)
  after.is_behind == (before.is_behind or (due.size > 0 and before.outbox.backlog > max_backlog))
    and if after.is_behind or due.is_empty() {
      identical(after.outbox, before.outbox)
    } else {
      identical(after.outbox.notices, before.outbox.notices + due)
    }
}

// Moves on to what's saved now. The caller delivers the notices for `own_changes` of the changes
// since last time, in the same change to the hub, so that no view is made between the two. If there
// were any others, every editor has missed them.
pub fn Hub.advance(edit self, edit tx: Tx, saved: Frozen<SavedData>, own_changes: Size) {
  claim identical(@announced, saved)

  spec has_missed = saved.change_count() != (old @announced).change_count() + own_changes
  claim every client: ClientId { @cuts_off(client, has_missed, old self) }

  if saved.change_count() != @announced.change_count() + own_changes {
    ids = @clients.keys()
    prove every client: ClientId {
      if @clients.has(client) { ids.has(client) }
    }

    for at, id in ids {
      invariant every client: ClientId { @cuts_off(client, ids[..at].has(client), old self) }

      edit client = @clients.at_to_edit(id)
      if client.manuals.size > 0 { client.is_behind = true }
      tx.wake_all(news_for(id))
    }
  }

  if saved.change_count() != @announced.change_count() { @open_saves = 0 }
  @announced = saved
}

pub fn Hub.begin_save(edit self) { @open_saves += 1 }

// Call this if the save is known to have changed nothing.
pub fn Hub.abandon_save(edit self) { @open_saves -= 1 }

// A client keeps its notices, and is newly behind just if it has a subscription and missed a
// change.
spec fn Hub.cuts_off(self, client: ClientId, has_missed: Bool, earlier: Hub) -> Bool {
  if earlier.clients.get(client) is some(before) {
    @clients.get(client) is some(after)
      and identical(after.outbox, before.outbox)
      and identical(after.manuals, before.manuals)
      and after.is_behind == (before.is_behind or (has_missed and before.manuals.size > 0))
  }
}

// Skips a delivery whose subscription ended while the solver was working.
pub fn Hub.deliver(edit self, edit tx: Tx, deliveries: [Delivery]) -> Tally {
  // Each client gets all of its own notices and no others, after those that were waiting. The only
  // exception is one that already had too many waiting, which gets none and is marked as behind.
  claim every client: ClientId { @has_delivered(client, deliveries, old self) }

  var tally = Tally {}, visited = Set<ClientId>()
  for at, delivery in deliveries {
    invariant identical(@subscriptions, old @subscriptions)
    invariant every client: ClientId { @has_delivered(client, deliveries[..at], old self) }
    invariant every client: ClientId {
      visited.has(client) == ((old self).notices_for(client, deliveries[..at]).size > 0)
    }

    subscription = @subscriptions.get(delivery.to) else continue
    edit client = @clients.at_to_edit(subscription.client)

    // The test is made once, so that no passage can put a client behind by itself.
    if visited.add(subscription.client) and client.outbox.backlog > max_backlog {
      client.is_behind = true
    }

    if client.is_behind { continue }

    client.outbox.push(delivery.notice)
    tx.wake_all(news_for(subscription.client))
    if delivery.notice.news is :change(change) {
      match change.reason {
        :example(_) => tally.matched += 1
        :undecided => tally.undecided += 1
      }
    }
  }

  tally
}

pub fn Hub.has_news(self, client: ClientId) -> Bool {
  claim result == (@clients.at(client).outbox.notices.size > 0)

  not @clients.at(client).outbox.is_empty()
}

pub fn Hub.take_notices(edit self, client: ClientId) -> List<Notice> {
  claim identical(result, (old self).clients.at(client).outbox.notices)
  claim @clients.at(client).outbox.notices.is_empty()
  claim @clients.at(client).is_behind == (old self).clients.at(client).is_behind
  claim every other: ClientId { other == client or @keeps(other, old self) }

  @clients.at_to_edit(client).outbox.take_all()
}

// Returns whether a client fell behind, and has taken the last notice that it will get.
pub fn Hub.is_cut_off(self, client: ClientId) -> Bool {
  @clients.at(client).is_behind and not @has_news(client)
}

// Returns whether a client has taken the notices of every change that may have been saved.
pub fn Hub.is_up_to_date(self, client: ClientId) -> Bool {
  editor = @clients.at(client)
  not editor.is_behind and not @has_news(client) and (editor.manuals.is_empty() or @open_saves == 0)
}
