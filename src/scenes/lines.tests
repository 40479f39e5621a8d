// Lines that are malformed, too long or never finished.
import server/scenarios { wait, write_bytes }
import ../main { with_server }
import ./client { receive, send }

with scenarios

test "a line that isn't a command closes the connection, and the lines after it aren't run" {
  with_server(() => {
    reply = write_bytes("stranger", "HELLO\nSUBSCRIBE boilers pump\n", 1s)
    expect reply.bytes() == "ERR unknown there's no such command\n"
    expect reply.is_closed()
  })
}

test "a line that's too long or never finished closes the connection" {
  with_server(() => {
    expect send("long", "SUBSCRIBE boilers {"x".repeat(8192)}\n") == "BYE too_long\n"
    expect send("slow", "SUBSCRIBE boi") == ""
    wait(60s)
    expect receive("slow") == "BYE timeout\n"
  })
}
