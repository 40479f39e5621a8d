// These tests run the real main on a simulated network, disk and clock.
import tasks
import server/scenarios {
  becomes_true, checkpoint, close, kill, power_loss, send_sigterm, set_disk_fault, start,
  stored_rows, wait, write_bytes, write_bytes_until,
}
import ./condition
import ./notice { Passage }
import ./scenes/client {
  add_rule, expect_reply, fall_behind, headings, publish, read_to_end, receive, send, sign_in,
  subscribe, subscribe_to_quota, token, unplug,
}
import ./turns

with scenarios

// These are choices for `with_server`. With the default, no --allowance is passed.
const small_allowance = 20_000
pub const default_allowance: Size? = none

// What goes wrong 10 s after the start. Work takes no time in a scene, and memory never runs out,
// so no client could cause either.
pub type Trouble =
  | busy(turns.Queue)  // Every place is taken for a minute, as by other clients' slow requests.
  | lost_notices  // The passage "lost" is saved with no notices, as by a request that's killed.

// Starts the broker on empty data, and plays a scene against it.
pub fn with_server(
  allowance: Size? = small_allowance,
  has_engineer: Bool = true,
  trouble: Trouble? = none,
  scene: fn(),
) {
  var settings: List<Text> = ["--listen", "127.0.0.1:8090"]
  if allowance is some(steps) { settings += ["--allowance", "{steps}"] }
  if has_engineer { settings.push("ENGINEERS=eve:{token}") }

  if trouble is some(planned) {
    scenarios.run(() => main_with(planned), settings: settings.map(setting => setting[..]), scene)
  } else {
    scenarios.run(main, settings: settings.map(setting => setting[..]), scene)
  }
}

fn main_with(trouble: Trouble) -> u8 {
  {
    setup = read_setup()
    with saved_state.Store = setup.open_data() {
      tasks.cancel_when(() => setup.load_and_serve(), () => trouble.cause())
    }
  } catch _ {
    return 1
  }

  0
}

fn Trouble.cause(self) {
  _ = tasks.sleep(10s)
  match self {
    :busy(queue) =>
      tasks.each_index(queue.places, _ => turns.run(queue, () => _ = tasks.sleep(1m)) catch _ {})
    :lost_notices => {
      passage = Passage("lost", condition.parse("tank"), "")
      _ = rulebook.change_shelf(shelf => shelf.put(passage))
    }
  }

  _ = tasks.sleep(forever)  // Returning would stop the broker.
}

// ## Connections

test "an editor who stops reading delays nobody, and is cut off with no gap in what they got" {
  with_server(() => {
    _ = subscribe_to_quota("ann", "tank")
    text = "x".repeat(60_000)
    replies = List.filled_by(6, i => send("author", "PUBLISH p{i} tank\n{text}\n.\n"))
    accepted = replies.count(reply => reply == "OK 64 matched 0 undecided\n")
    expect accepted == 4
    expect replies[accepted..].all(reply => reply == "OK 0 matched 0 undecided\n")

    subscribe("bob", "tank")
    expect publish("tank") == "OK 1 matched 0 undecided\n"
    expect receive("bob").starts_with("CHANGE care bob 7\n")

    output = read_to_end("ann")
    expect output.ends_with("\n.\nBYE behind\n")
    expect headings(output)
      == List.filled_by(64 * accepted, i => "CHANGE p{i / 64} manual-{i % 64} {i / 64 + 1}")
  })
}

test "if a saved change's notices are lost, the editors are cut off, and can then catch up" {
  with_server(trouble: :lost_notices, () => {
    subscribe("ann", "always")
    expect send("author", "RULES\n") == "OK 0\n"
    is_busy = each(false, true)
    expect becomes_true(20s, () => stored_rows("shelf.passages").size == 1)
    if is_busy { expect publish("tank") == "OK 0 matched 0 undecided\n" }
    expect read_to_end("ann") == "BYE behind\n"

    expect send("author", "SUBSCRIBE all always\nCONTENTS all\n")
      == "OK\n{if is_busy { "OK 2\ncare 2" } else { "OK 1" }}\nlost 1\n"
  })
}

test "an editor who keeps reading is never cut off" {
  with_server(() => {
    _ = subscribe_to_quota("ann", "tank")
    for i in 0..5 {
      expect publish("tank", "{i}".repeat(60_000)).starts_with("OK 64 ")
      expect receive("ann").count("CHANGE") == 64
    }
  })
}

test "a line that isn't a command closes the connection, and the lines after it aren't run" {
  with_server(() => {
    reply = write_bytes("stranger", "HELLO\nSUBSCRIBE boilers pump\n", 1s)
    expect reply.bytes() == "ERR unknown there's no such command\n"
    expect reply.is_closed()
  })
}

test "a first request that looks like HTTP is answered, and HTTP itself isn't" {
  with_server(allowance: default_allowance, () => {
    expect_reply("editor", "SUBSCRIBE gateway HTTP/2", "OK")
    expect_reply("author", "PUBLISH api HTTP/1.1\n{unplug}.", "OK 1 matched 0 undecided")
    expect headings(receive("editor")) == ["CHANGE api gateway 1"]

    reply = write_bytes("browser", "POST / HTTP/1.1\n\nWITHDRAW api\n", 1s)
    expect reply.is_closed() and reply.bytes().is_empty()
    expect_reply("editor", "CONTENTS gateway", "OK 1\napi 1")
  })
}

test "a well-formed request gets the same answer on a connection's first line as on a later one" {
  command = each("SUBSCRIBE", "PUBLISH", "FETCH", "RULE", "SIGNIN")
  name = each("api", "/", "/api?v=1", "*", "http://example.com/")
  line_end = each("\n", "\r\n")
  with_server(() => {
    for at, last in ["HTTP/1.0", "HTTP/1.1", "HTTP/2", "HTTP/2.0", "http/1.1", "RTSP/1.0", "pump"] {
      replies = ["first", "later"].map(place => {
        connection = "{place}-{at}"
        if place == "later" { expect_reply(connection, "RULES", "OK 0") }
        text = if command == "PUBLISH" { "Sent {connection}.\n.\n" } else { "" }
        send(connection, "{command} {name} {last}\n{text}".replace("\n", line_end))
      })

      // Too many wrong tokens change a refusal's detail.
      expect replies[0].words().list().first_items(2) == replies[1].words().list().first_items(2)
      expect replies[0].ends_with("\n")
    }
  })
}

test "whatever a web page has a browser send, the connection closes and nothing changes" {
  method = each("GET", "POST", "OPTIONS", "SUBSCRIBE", "PUBLISH", "WITHDRAW", "RULES", "FETCH")
  path = each("/", "/care", "/{"x".repeat(100)}", "/{"x".repeat(9_000)}")
  body = each("", "\n.\nWITHDRAW care\nPUBLISH other always\n.\n")
  earlier = each("", "Cookie: {"x".repeat(9_000)}\r\n")
  with_server(() => {
    _ = publish("tank")
    headers = "{earlier}Host: broker.example\r\nContent-Length: {body.size}\r\n"
    request = "{method} {path} HTTP/1.1\r\n{headers}\r\n{body}"
    _ = read_to_end("browser", after_sending: request, timeout: 5s)
    expect send("ann", "SUBSCRIBE all always\nCONTENTS all\n") == "OK\nOK 1\ncare 1\n"
  })
}

test "the start of TLS or STUN closes the connection, whether or not it has a line's end" {
  tls: List<u8> = [0x16, 3, 1, 2, 0, 1, 0, 1, 0xfc, 3, 3]
  stun: List<u8> = [0, 1, 0, 0, 0x21, 0x12, 0xa4, 0x42, 1, 2, 3, 4, 5, 6, 7, 8, 9, 9, 9, 9]
  request = concat([each(tls, stun), each("", "\nWITHDRAW care\n")])
  with_server(() => {
    _ = publish("tank")
    reply = write_bytes("browser", request, 1s)
    expect reply.is_closed() and reply.bytes().is_empty()
    expect send("ann", "SUBSCRIBE all always\nCONTENTS all\n") == "OK\nOK 1\ncare 1\n"
  })
}

test "a line that's too long or never finished closes the connection" {
  with_server(() => {
    expect send("long", "SUBSCRIBE boilers {"x".repeat(8192)}\n") == "BYE too_long\n"
    expect send("slow", "SUBSCRIBE boi") == ""
    wait(60s)
    expect receive("slow") == "BYE timeout\n"
  })
}

test "an editor who hangs up during CONTENTS soon has no subscriptions" {
  with_server(trouble: :busy(:listing), () => {
    subscribe("live", "pump")
    wait(10s)
    for i in 0..4 {
      expect send("gone-{i}", "SUBSCRIBE m pump\nCONTENTS m\n") == "OK\n"
      close("gone-{i}")
      wait(1s)
    }

    wait(9s)
    expect publish("pump") == "OK 1 matched 0 undecided\n"
  })
}
