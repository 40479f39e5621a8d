// The connected clients and their subscriptions. None of this outlasts a connection.
import shared_state { SharedState, Table, Visitor }
import ./condition { Condition }
import ./protocol { Name }
import ./refusal { Refusal }

const max_subscriptions = 2_000
const max_subscriptions_per_client = 64

// Neither kind of id is ever used twice.
pub type ClientId = distinct Int
pub type SubscriptionId = distinct Int

pub data Subscription { id: SubscriptionId, client: ClientId, manual: Name, condition: Condition }

type Client { manuals: Map<Name, SubscriptionId> = Map() }

pub type Hub {
  clients: Table<ClientId, Client> = Table(),
  subscriptions: Table<SubscriptionId, Subscription> = Table(),
  last_id: Int = 0,
}

pub shared port Shared = SharedState<Hub>

pub fn new() -> SharedState<Hub> { shared_state.new(Hub {}, Hub.visit_tables) }

fn Hub.visit_tables(edit self, edit visitor: Visitor) {
  @clients.visit(edit visitor)
  @subscriptions.visit(edit visitor)
}

fn Hub.new_id(edit self) -> Int {
  @last_id += 1
  @last_id
}

pub fn Hub.join(edit self) -> ClientId {
  client = ClientId(@new_id())
  @clients.put(client, Client {})
  client
}

pub fn Hub.leave(edit self, client: ClientId) {
  for id in @clients.at(client).manuals.values() { @subscriptions.remove(id) }
  @clients.remove(client)
}

pub fn Hub.subscribe(edit self, client: ClientId, manual: Name, condition: Condition) {
  id = SubscriptionId(@new_id())
  edit manuals = @clients.at_to_edit(client).manuals
  if manuals.has(manual) { fail Refusal(:exists, "you already subscribe for {manual}") }
  if manuals.size >= max_subscriptions_per_client {
    fail Refusal(:full, "a connection may have {max_subscriptions_per_client} subscriptions")
  }

  if @subscriptions.size() >= max_subscriptions {
    fail Refusal(:full, "the broker has {max_subscriptions} subscriptions")
  }

  manuals[manual] = id
  @subscriptions.put(id, Subscription { id, client, manual, condition })
}

pub fn Hub.unsubscribe(edit self, client: ClientId, manual: Name) {
  id = @clients.at_to_edit(client).manuals.swap_remove(manual)
    else fail Refusal(:missing, "you don't subscribe for {manual}")
  @subscriptions.remove(id)
}
