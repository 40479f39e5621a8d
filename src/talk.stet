// Handles one connection: it reads each request, carries it out, and sends the reply.
import net
import shared_state
import server/listener
import ./hub { ClientId, Shared }
import ./protocol { Request }

const max_line_size = 8 << 10

pub const options: listener.Options = listener.Options {
  idle_timeout: forever,  // An editor may only listen. TCP keepalive drops a dead one.
  read_timeout: 60s,
  shutdown_timeout: 4s,
}

// However the connection ends, dropping its Session removes its subscriptions.
unique type Session { client: ClientId } cleanup leave(client)

fn leave(client: ClientId) { shared_state.change(Shared, (hub, _) => hub.leave(client)) }

pub fn handle_connection(edit connection: listener.Connection) {
  session = Session { client: shared_state.change(Shared, (hub, _) => hub.join()) }
  loop {
    connection.mark_idle()
    line = connection.read_line(max_line_size).utf8_lossy()
    if line.is_blank() { continue }

    reply = respond(session, protocol.parse(line)) catch refusal {
      connection.send("ERR {refusal.code.name} {refusal.detail}\n")

      // The client may be speaking another protocol, so its later lines mustn't run as commands.
      if refusal.code is :unknown { return }
      continue
    }

    connection.send("{reply}\n")
  }
}

fn respond(session: Session, request: Request) -> Text {
  match request {
    :subscribe(manual, condition) => {
      shared_state.change(Shared, (hub, _) => hub.subscribe(session.client, manual, condition))
      "OK"
    }
    :unsubscribe(manual) => {
      shared_state.change(Shared, (hub, _) => hub.unsubscribe(session.client, manual))
      "OK"
    }
  }
}

pub fn send_goodbye(socket: net.Conn, reason: listener.EndReason) {
  match reason {
    :full => _ = Net.write(socket, "BYE full\n")
    :draining => _ = Net.write(socket, "BYE stopping\n")
    :idle => _ = Net.write(socket, "BYE timeout\n")
    :too_long => _ = Net.write(socket, "BYE too_long\n")
    :stopped(_) | :closed | :aborted => {}
  }
}
