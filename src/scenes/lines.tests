// Lines that are malformed, too long or never finished.
import server/scenarios { wait, write_bytes }
import ../main { default_allowance, with_server }
import ./client { expect_reply, read_to_end, receive, send }

with scenarios

test "a line that isn't a command closes the connection, and the lines after it aren't run" {
  with_server(() => {
    reply = write_bytes("stranger", "HELLO\nSUBSCRIBE boilers pump\n", 1s)
    expect reply.bytes() == "ERR unknown there's no such command\n"
    expect reply.is_closed()
  })
}

test "a line that's too long or never finished closes the connection" {
  with_server(() => {
    expect send("long", "SUBSCRIBE boilers {"x".repeat(8192)}\n") == "BYE too_long\n"
    expect send("slow", "SUBSCRIBE boi") == ""
    wait(60s)
    expect receive("slow") == "BYE timeout\n"
  })
}

test "a command with the wrong arguments is refused, and one in lower case is no command" {
  with_server(allowance: default_allowance, () => {
    expect_reply("ann", "SUBSCRIBE {"x".repeat(80)} pump", "OK")
    expect send("ann", "SUBSCRIBE {"x".repeat(81)} pump\n").starts_with("ERR syntax ")
    expect send("ann", "RULES all\n").starts_with("ERR syntax ")
    expect_reply("ann", "RULES", "OK 0")
    expect read_to_end("ann", after_sending: "rules\n") == "ERR unknown there's no such command\n"
  })
}

test "a passage's text may have 64 KiB, with its line's end" {
  with_server(allowance: default_allowance, () => {
    expect_reply("author", "PUBLISH p pump\n{"x".repeat(65_535)}\n.", "OK 0 matched 0 undecided")
    expect read_to_end("author", after_sending: "PUBLISH p pump\n{"x".repeat(65_536)}\n.\n")
      == "BYE too_long\n"
    expect_reply("editor", "SUBSCRIBE m pump\nCONTENTS m", "OK\nOK 1\np 1")
  })
}
