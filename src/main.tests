// These tests run the real main on a simulated network, disk and clock.
import server/scenarios { checkpoint, close, send_sigterm, wait, write_bytes }

with scenarios

fn with_server(scenario: fn()) {
  scenarios.run(main, settings: ["--listen", "127.0.0.1:8090"], scenario)
}

// Sends text on the named connection, which stays open, and returns what arrives within a second.
fn send(connection: Str, text: Str) -> Text {
  write_bytes(connection, text, 1s).bytes().utf8_lossy()
}

fn receive(connection: Str) -> Text { send(connection, "") }

// ## Subscribing

test "each connection has its own names for manuals" {
  with_server(() => {
    expect send("ann", "SUBSCRIBE boilers heated tank\n") == "OK\n"
    expect send("ann", "SUBSCRIBE boilers pump\n").starts_with("ERR exists ")
    expect send("bob", "UNSUBSCRIBE boilers\n").starts_with("ERR missing ")
    expect send("bob", "SUBSCRIBE boilers pump\r\n") == "OK\n"
    expect send("ann", "UNSUBSCRIBE boilers\n\nSUBSCRIBE boilers pump\n") == "OK\nOK\n"
  })
}

test "a malformed subscription is refused, and the connection stays open" {
  with_server(() => {
    expect send("ann", "SUBSCRIBE boilers pump and\n")
      == "ERR syntax expected an option at column 9 of the condition\n"
    expect send("ann", "SUBSCRIBE\n").starts_with("ERR syntax a name ")
    expect send("ann", "UNSUBSCRIBE boilers\n").starts_with("ERR missing ")
  })
}

test "subscriptions have quotas, and a connection that ends gives its share back" {
  with_server(() => {
    requests = List.filled_by(64, i => "SUBSCRIBE manual-{i} pump\n").join("")
    for i in 0..31 { expect send("editor-{i}", requests).count("OK") == 64 }
    expect send("editor-0", "SUBSCRIBE extra pump\n").starts_with("ERR full a connection ")
    expect send("late", requests).count("OK") == 2_000 - 31 * 64

    close("editor-0")
    wait(1s)
    expect send("later", requests).count("OK") == 64
  })
}

// ## Connections

test "a line that isn't a command closes the connection, and the lines after it aren't run" {
  with_server(() => {
    reply = write_bytes("stranger", "HELLO\nSUBSCRIBE boilers pump\n", 1s)
    expect reply.bytes() == "ERR unknown there's no such command\n"
    expect reply.is_closed()
  })
}

test "a line that's too long or never finished closes the connection" {
  with_server(() => {
    expect send("long", "SUBSCRIBE boilers {"x".repeat(8192)}\n") == "BYE too_long\n"
    expect send("slow", "SUBSCRIBE boi") == ""
    wait(60s)
    expect receive("slow") == "BYE timeout\n"
  })
}

test "a shutdown tells an editor who is listening, and doesn't wait for them" {
  with_server(() => {
    expect send("ann", "SUBSCRIBE boilers heated tank\n") == "OK\n"
    since = checkpoint()
    send_sigterm()
    expect since.exit_codes() == [0]
    expect receive("ann") == "BYE stopping\n"
  })
}
