// Subscribing and unsubscribing.
import server/scenarios { close, wait }
import ../main { with_server }
import ./client { send, subscribe_to_quota }

with scenarios

test "each connection has its own names for manuals" {
  with_server(() => {
    expect send("ann", "SUBSCRIBE boilers heated tank\n") == "OK\n"
    expect send("ann", "SUBSCRIBE boilers pump\n").starts_with("ERR exists ")
    expect send("bob", "UNSUBSCRIBE boilers\n").starts_with("ERR missing ")
    expect send("bob", "SUBSCRIBE boilers pump\r\n") == "OK\n"
    expect send("ann", "UNSUBSCRIBE boilers\n\nSUBSCRIBE boilers pump\n") == "OK\nOK\n"
  })
}

test "a malformed subscription is refused, and the connection stays open" {
  with_server(() => {
    expect send("ann", "SUBSCRIBE boilers pump and\n")
      == "ERR syntax expected an option at column 9 of the condition\n"
    expect send("ann", "SUBSCRIBE\n").starts_with("ERR syntax a name ")
    expect send("ann", "UNSUBSCRIBE boilers\n").starts_with("ERR missing ")
  })
}

test "subscriptions have quotas, and a connection that ends gives its share back" {
  with_server(() => {
    for i in 0..31 {
      expect subscribe_to_quota("editor-{i}", "pump").count("OK") == 64
    }

    expect send("editor-0", "SUBSCRIBE extra pump\n").starts_with("ERR full a connection ")
    expect subscribe_to_quota("late", "pump").count("OK") == 2_000 - 31 * 64

    close("editor-0")
    wait(1s)
    expect subscribe_to_quota("later", "pump").count("OK") == 64
  })
}
