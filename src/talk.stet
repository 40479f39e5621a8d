// Handles one connection: it reads each request, carries it out, and sends the reply.
import net
import shared_state
import tasks
import server/config
import server/listener
import ./access { Engineer }
import ./broker
import ./browser
import ./catch_up
import ./hang_up
import ./hub { ClientId, Hub, Shared }
import ./matching { Verdict }
import ./notice { Notice, Passage }
import ./protocol { Reply, Request, max_line_size, max_text_size }
import ./refusal { Refusal }
import ./storage
import ./turns
import ./worker { compute }

const last_words_time = 200ms  // It has to fit in the 0.6 s that the listener leaves for goodbyes.

pub const options: listener.Options = listener.Options {
  idle_timeout: forever,  // An editor may only listen. TCP keepalive drops a dead one.
  read_timeout: 60s,
  shutdown_timeout: 4s,
  memory_per_connection: 128 << 10,
  http: true,  // The browser module turns web pages away instead.
}

pub data Settings { allowance: Size, engineers: config.Tokens }

// However a session ends, dropping it removes the client's subscriptions.
unique type Session { client: ClientId, engineer: Engineer? = none } cleanup leave(client)

fn Session.new() -> Session {
  Session { client: shared_state.change(Shared, (hub, _) => hub.join()) }
}

fn leave(client: ClientId) { shared_state.change(Shared, (hub, _) => hub.leave(client)) }

fn Session.as_engineer(self) -> read Engineer fails Refusal {
  @engineer else fail Refusal(:denied, "sign in as an engineer to change the rules")
}

pub fn handle_connection(edit connection: listener.Connection, settings: Settings) {
  // BYE stopping goes only to a client that's owed no notice.
  claim if fails :draining { last Hub.is_up_to_date returned true }

  ending = in_session(edit connection, settings, answer_requests)

  // The client's subscriptions have ended with that session, but it may still be reading.
  if ending is :hung_up {
    _ = in_session(edit connection, settings, answer_last_publishes)
  }
}

// Why a session is over.
type Ending =
  | dismissed  // The broker has nothing more to say to this client.
  | hung_up    // A CONTENTS was dropped, since the client closed its connection and its time is up.

// Gives the client a session for as long as `talk` runs. If a shutdown ends that, the client is
// first sent the notices that it's owed.
fn in_session(
  edit connection: listener.Connection,
  settings: Settings,
  talk: fn(edit Session, edit listener.Connection, Settings) -> Ending fails listener.EndReason,
) -> Ending {
  var session = Session()
  talk(edit session, edit connection, settings) catch :draining {
    // Authors have been told that the editor will get these, or will be once a save has ended.
    send_notices(edit connection, session.client)
    connection.flush()
    turns.run(:saving, () => {}) catch _ {}
    send_notices(edit connection, session.client)
    if not shared_state.read(Shared, hub => hub.is_up_to_date(session.client)) {
      send_behind(edit connection)
      return :dismissed
    }

    connection.mark_idle()
    fail listener.EndReason.draining
  }
}

fn answer_requests(
  edit session: Session,
  edit connection: listener.Connection,
  settings: Settings,
) -> Ending {
  connection.mark_idle()
  if browser.has_connected(edit connection) { fail listener.EndReason.closed }

  var watch = hang_up.Watch()
  loop {
    line = wait_for_request(edit connection, session.client) else return :dismissed
    if answer(edit session, edit watch, edit connection, line, settings) is some(ending) {
      return ending
    }
  }
}

// Refuses the CONTENTS that was dropped, and then answers just the publishes that were sent behind
// it. So that the client can tell which reply is which, any other request before one is refused.
fn answer_last_publishes(
  edit session: Session,
  edit connection: listener.Connection,
  settings: Settings,
) -> Ending {
  send_refusal(edit connection, refusal.hung_up())

  var watch = hang_up.Watch(), skipped: Size = 0
  loop {
    line = wait_for_request(edit connection, session.client) else return :dismissed
    if not protocol.has_text(line) {
      skipped += 1
      continue
    }

    for _ in 0..replace(edit skipped, 0) { send_refusal(edit connection, refusal.hung_up()) }
    if answer(edit session, edit watch, edit connection, line, settings) is some(ending) {
      return ending
    }
  }
}

// Sends notices until a request arrives, and returns its line. If the editor has fallen behind, it
// tells them so and returns none.
fn wait_for_request(edit connection: listener.Connection, client: ClientId) -> Text? {
  loop {
    send_notices(edit connection, client)
    if shared_state.read(Shared, hub => hub.is_cut_off(client)) {
      send_behind(edit connection)
      return none
    }

    connection.mark_idle()
    bytes = connection.read_line_or(
      max_line_size,
      hub.news_for(client),
      () => shared_state.read(Shared, hub => hub.has_news(client) or hub.is_cut_off(client)),
    ) else continue

    line = bytes.utf8_lossy()
    if not line.is_blank() { return line }
  }
}

// Reads the rest of a request, carries it out and replies. Returns none if the session goes on.
fn answer(
  edit session: Session,
  edit watch: hang_up.Watch,
  edit connection: listener.Connection,
  line: Str,
  settings: Settings,
) -> Ending? {
  text = if protocol.has_text(line) { read_text(edit connection) } else { [] }
  connection.flush()  // Earlier replies shouldn't wait for the solver.

  reply = {
    request = compute(() => protocol.parse(line, text))
    watch.run(
      connection.socket,
      can_be_dropped: request is :contents(_),
      () => respond(edit session, connection, request, settings),
    )
  } catch failure {
    if failure.code is :hung_up {
      send_notices(edit connection, session.client)  // They would be lost with the session.
      return :hung_up
    }

    send_refusal(edit connection, failure)
    return if failure.ends_connection() { :dismissed } else { none }
  }

  send_reply(edit connection, session.client, reply)
  none
}

// Notices normally go first, so that none follows the reply that ends its subscription.
fn send_reply(edit connection: listener.Connection, client: ClientId, reply: Reply) {
  notices = take_notices(client)
  place = reply.place else notices.size
  send_whole(edit connection, out => {
    for notice in notices[..place] { out.send(notice.text()) }
    out.send("{reply.text}\n")
    for notice in notices[place..] { out.send(notice.text()) }
  })
}

fn send_notices(edit connection: listener.Connection, client: ClientId) {
  notices = take_notices(client)
  send_whole(edit connection, out => {
    for notice in notices { out.send(notice.text()) }
  })
}

fn send_refusal(edit connection: listener.Connection, failure: Refusal) {
  send_whole(edit connection, out => out.send("{failure.text()}\n"))
}

fn send_behind(edit connection: listener.Connection) {
  send_whole(edit connection, out => out.send("BYE behind\n"))
  connection.mark_idle()  // Otherwise a shutdown could reset the connection, and lose that.
}

// A shutdown ends by canceling the connections, which may still have notices to send. If some of
// them can't go out, the connection is aborted, so that no goodbye follows the gap.
fn send_whole(
  edit connection: listener.Connection,
  send: fn(edit listener.Connection) fails listener.EndReason,
) {
  {
    if not tasks.is_canceled() { return send(edit connection) }
    tasks.uncanceled(last_words_time, () => {
      send(edit connection)
      connection.flush()
    })
  } catch :draining {
    fail listener.EndReason.aborted
  }
}

fn take_notices(client: ClientId) -> List<Notice> {
  shared_state.change(Shared, (hub, _) => hub.take_notices(client))
}

// Reads lines up to a lone ".".
fn read_text(edit connection: listener.Connection) -> List<u8> {
  var text = List<u8>()
  loop {
    line = connection.read_line(max_text_size)
    if line == "." { return text }
    text.extend(line)
    text.push('\n')
    if text.size > max_text_size { fail listener.EndReason.too_long }
  }
}

fn respond(
  edit session: Session,
  connection: listener.Connection,
  request: Request,
  settings: Settings,
) -> Reply {
  allowance = settings.allowance
  text: Text = match request {
    :subscribe(manual, condition) =>
      accepted(broker.subscribe(session.client, manual, condition, allowance))
    :unsubscribe(manual) => {
      shared_state.change(Shared, (hub, _) => hub.unsubscribe(session.client, manual))
      "OK"
    }
    :publish(name, condition, text) => match broker.revise(
      :publish(Passage(name, condition, text)),
      allowance,
    ) {
      :changed(tally) => "OK {tally.matched} matched {tally.undecided} undecided"
      :repeated => "OK unchanged"
    }
    :withdraw(name) => {
      _ = broker.revise(:withdraw(name), allowance)
      "OK"
    }
    :contents(manual) => return catch_up.contents(session.client, manual, allowance)
    :fetch(name, manual) => return catch_up.fetch(session.client, name, manual, allowance)
    :sign_in(token) => {
      session.engineer = access.sign_in(connection.socket, token, settings.engineers)
      "OK"
    }
    :put_rule(name, rule) => accepted(
      broker.change_rules(session.as_engineer(), saved => saved.put_rule(name, rule, allowance))
    )
    :drop_rule(name) => {
      broker.change_rules(session.as_engineer(), saved => saved.drop_rule(name))
      "OK"
    }
    :list_rules => {
      lines = storage.database.state().list_rules().map(((name, rule)) => "\n{name} {rule.text}")
      "OK {lines.size}{lines.join("")}"
    }
  }

  Reply { text }
}

// Accepts a rule or a subscription, with a warning unless a buildable machine is known to meet it.
fn accepted(verdict: Verdict) -> Text {
  match verdict {
    :example(_) => "OK"
    :impossible => "OK unbuildable"
    :undecided => "OK undecided"
  }
}

pub fn send_goodbye(socket: net.Conn, reason: listener.EndReason) {
  match reason {
    :full => _ = Net.write(socket, "BYE full\n")
    :draining => _ = Net.write(socket, "BYE stopping\n")
    :idle => _ = Net.write(socket, "BYE timeout\n")
    :too_long => _ = Net.write(socket, "BYE too_long\n")
    :stopped(_) | :closed | :aborted => {}
  }
}
