// What a client does in a scene. Each connection has a name, and opens when it's first used.
import server/scenarios { write_bytes, write_bytes_until }

pub const token = "a-token-that-is-only-for-tests"

// A passage's text, for when any will do.
pub const unplug = "Unplug it first.\n"

// ## Sending and reading

// Sends text, and returns what arrives within a second.
pub fn send(connection: Str, text: Str) -> Text {
  write_bytes(connection, text, 1s).bytes().utf8_lossy()
}

pub fn receive(connection: Str) -> Text { send(connection, "") }

// Returns all that arrives until the broker closes the connection, which it has to do in time.
pub fn read_to_end(connection: Str, after_sending: Str = "", timeout: Duration = 30s) -> Text {
  output = write_bytes_until(connection, after_sending, timeout, _ => false)
  expect output.is_closed()
  output.bytes().utf8_lossy()
}

pub fn expect_reply(connection: Str, request: Str, reply: Str) {
  expect send(connection, "{request}\n") == "{reply}\n"
}

// The first line of each CHANGE and GONE.
pub fn headings(output: Str) -> List<Text> {
  output.lines()
    .filter(line => line.words().first() is some("CHANGE" | "GONE"))
    .map(line => Text(line))
}

// ## Requests

// The manual has the same name as the editor's connection.
pub fn subscribe(editor: Str, condition: Str) {
  expect send(editor, "SUBSCRIBE {editor} {condition}\n").starts_with("OK")
}

// Subscribes for "manual-0" to "manual-63", as many as a connection may have, and returns the
// replies.
pub fn subscribe_to_quota(editor: Str, condition: Str) -> Text {
  send(editor, List.filled_by(64, i => "SUBSCRIBE manual-{i} {condition}\n").join(""))
}

// Publishes the passage "care" on the connection "author", and returns the reply.
pub fn publish(condition: Str, line: Str = "Drain it.") -> Text {
  send("author", "PUBLISH care {condition}\n{line}\n.\n")
}

pub fn sign_in(connection: Str) { expect_reply(connection, "SIGNIN {token}", "OK") }

// The connection "engineer" stays signed in afterwards.
pub fn add_rule(name: Str, rule: Str) {
  expect_reply("engineer", "SIGNIN {token}\nRULE {name} {rule}", "OK\nOK")
}

// Leaves an editor halfway through a publish, so that their notices wait. Those of p0, p1 and p2
// come to over 8 MiB, and so they miss those of p3.
pub fn fall_behind(editor: Str) {
  _ = subscribe_to_quota(editor, "tank")
  expect send(editor, "PUBLISH draft never\n") == ""
  for i in 0..4 {
    _ = send("author", "PUBLISH p{i} tank\n{"x".repeat(60_000)}\n.\n")
  }
}
