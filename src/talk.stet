// Handles one connection: it reads each request, carries it out, and sends the reply.
import net
import shared_state
import server/listener
import ./broker
import ./hub { ClientId, Shared }
import ./matching { Verdict }
import ./notice { Passage }
import ./protocol { Request }
import ./rulebook

const max_line_size = 8 << 10
const max_text_size = 64 << 10

pub const options: listener.Options = listener.Options {
  idle_timeout: forever,  // An editor may only listen. TCP keepalive drops a dead one.
  read_timeout: 60s,
  shutdown_timeout: 4s,
  memory_per_connection: 128 << 10,
}

// However the connection ends, dropping its Session removes its subscriptions.
unique type Session { client: ClientId } cleanup leave(client)

fn leave(client: ClientId) { shared_state.change(Shared, (hub, _) => hub.leave(client)) }

pub fn handle_connection(edit connection: listener.Connection, allowance: Size) {
  session = Session { client: shared_state.change(Shared, (hub, _) => hub.join()) }
  loop {
    send_notices(edit connection, session.client)
    connection.mark_idle()
    bytes = connection.read_line_or(
      max_line_size,
      hub.news_for(session.client),
      () => shared_state.read(Shared, hub => hub.has_news(session.client)),
    ) else continue

    line = bytes.utf8_lossy()
    if line.is_blank() { continue }
    text = if protocol.has_text(line) { read_text(edit connection) } else { [] }
    connection.flush()  // Earlier replies shouldn't wait for the solver.

    reply = {
      respond(session, broker.compute(() => protocol.parse(line, text)), allowance)
    } catch refusal {
      connection.send("ERR {refusal.code.name} {refusal.detail}\n")

      // The client may be speaking another protocol, so its later lines mustn't run as commands.
      if refusal.code is :unknown { return }
      continue
    }

    // Notices go first, so that none follows the reply that ends its subscription.
    send_notices(edit connection, session.client)
    connection.send("{reply}\n")
  }
}

fn send_notices(edit connection: listener.Connection, client: ClientId) {
  for notice in shared_state.change(Shared, (hub, _) => hub.take_notices(client)) {
    connection.send(notice.text())
  }
}

// Reads lines up to a lone ".".
fn read_text(edit connection: listener.Connection) -> List<u8> {
  var text = List<u8>()
  loop {
    line = connection.read_line(max_text_size)
    if line == "." { return text }
    text.extend(line)
    text.push('\n')
    if text.size > max_text_size { fail listener.EndReason.too_long }
  }
}

fn respond(session: Session, request: Request, allowance: Size) -> Text {
  match request {
    :subscribe(manual, condition) =>
      accepted(broker.subscribe(session.client, manual, condition, allowance))
    :unsubscribe(manual) => {
      shared_state.change(Shared, (hub, _) => hub.unsubscribe(session.client, manual))
      "OK"
    }
    :publish(name, condition, text) => {
      tally = broker.publish(Frozen.of(Passage { name, condition, text }), allowance)
      "OK {tally.matched} matched {tally.undecided} undecided"
    }
    :put_rule(name, rule) => accepted(rulebook.change(rules => rules.put(name, rule, allowance)))
    :drop_rule(name) => {
      rulebook.change(rules => rules.remove(name))
      "OK"
    }
    :list_rules => {
      lines = rulebook.database.state().entries().map(((name, rule)) => "\n{name} {rule.text}")
      "OK {lines.size}{lines.join("")}"
    }
  }
}

// Accepts a rule or a subscription, with a warning unless a buildable machine is known to meet it.
fn accepted(verdict: Verdict) -> Text {
  match verdict {
    :example(_) => "OK"
    :impossible => "OK unbuildable"
    :undecided => "OK undecided"
  }
}

pub fn send_goodbye(socket: net.Conn, reason: listener.EndReason) {
  match reason {
    :full => _ = Net.write(socket, "BYE full\n")
    :draining => _ = Net.write(socket, "BYE stopping\n")
    :idle => _ = Net.write(socket, "BYE timeout\n")
    :too_long => _ = Net.write(socket, "BYE too_long\n")
    :stopped(_) | :closed | :aborted => {}
  }
}
