// Turning browsers away, while answering a request that only looks like theirs.
import server/scenarios { write_bytes }
import ../main { default_allowance, with_server }
import ./client { expect_reply, headings, publish, read_to_end, receive, send, unplug }

with scenarios

test "a first request that looks like HTTP is answered, and HTTP itself isn't" {
  with_server(allowance: default_allowance, () => {
    expect_reply("editor", "SUBSCRIBE gateway HTTP/2", "OK")
    expect_reply("author", "PUBLISH api HTTP/1.1\n{unplug}.", "OK 1 matched 0 undecided")
    expect headings(receive("editor")) == ["CHANGE api gateway 1"]

    reply = write_bytes("browser", "POST / HTTP/1.1\n\nWITHDRAW api\n", 1s)
    expect reply.is_closed() and reply.bytes().is_empty()
    expect_reply("editor", "CONTENTS gateway", "OK 1\napi 1")
  })
}

test "a well-formed request gets the same answer on a connection's first line as on a later one" {
  command = each("SUBSCRIBE", "PUBLISH", "FETCH", "RULE", "SIGNIN")
  name = each("api", "/", "/api?v=1", "*", "http://example.com/")
  line_end = each("\n", "\r\n")
  with_server(() => {
    for at, last in ["HTTP/1.0", "HTTP/1.1", "HTTP/2", "HTTP/2.0", "http/1.1", "RTSP/1.0", "pump"] {
      replies = ["first", "later"].map(place => {
        connection = "{place}-{at}"
        if place == "later" { expect_reply(connection, "RULES", "OK 0") }
        text = if command == "PUBLISH" { "Sent {connection}.\n.\n" } else { "" }
        send(connection, "{command} {name} {last}\n{text}".replace("\n", line_end))
      })

      // Too many wrong tokens change a refusal's detail.
      expect replies[0].words().list().first_items(2) == replies[1].words().list().first_items(2)
      expect replies[0].ends_with("\n")
    }
  })
}

test "whatever a web page has a browser send, the connection closes and nothing changes" {
  method = each("GET", "POST", "OPTIONS", "SUBSCRIBE", "PUBLISH", "WITHDRAW", "RULES", "FETCH")
  path = each("/", "/care", "/{"x".repeat(100)}", "/{"x".repeat(9_000)}")
  body = each("", "\n.\nWITHDRAW care\nPUBLISH other always\n.\n")
  earlier = each("", "Cookie: {"x".repeat(9_000)}\r\n")
  with_server(() => {
    _ = publish("tank")
    headers = "{earlier}Host: broker.example\r\nContent-Length: {body.size}\r\n"
    request = "{method} {path} HTTP/1.1\r\n{headers}\r\n{body}"
    _ = read_to_end("browser", after_sending: request, timeout: 5s)
    expect send("ann", "SUBSCRIBE all always\nCONTENTS all\n") == "OK\nOK 1\ncare 1\n"
  })
}

test "the start of TLS or STUN closes the connection, whether or not it has a line's end" {
  tls: List<u8> = [0x16, 3, 1, 2, 0, 1, 0, 1, 0xfc, 3, 3]
  stun: List<u8> = [0, 1, 0, 0, 0x21, 0x12, 0xa4, 0x42, 1, 2, 3, 4, 5, 6, 7, 8, 9, 9, 9, 9]
  request = concat([each(tls, stun), each("", "\nWITHDRAW care\n")])
  with_server(() => {
    _ = publish("tank")
    reply = write_bytes("browser", request, 1s)
    expect reply.is_closed() and reply.bytes().is_empty()
    expect send("ann", "SUBSCRIBE all always\nCONTENTS all\n") == "OK\nOK 1\ncare 1\n"
  })
}

test "a publish passes for a browser's request only if it comes first and has a Host header" {
  with_server(allowance: default_allowance, () => {
    with_host = "PUBLISH /x HTTP/1.1\nHost: a\n."
    expect read_to_end("browser", after_sending: "{with_host}\n", timeout: 1s) == ""

    expect_reply("author", "PUBLISH /x HTTP/1.1\nNote: a\n.", "OK 0 matched 0 undecided")
    expect_reply("author", with_host, "OK 0 matched 0 undecided")
    expect_reply("author", "SUBSCRIBE m always\nCONTENTS m", "OK\nOK 1\n/x 2")
  })
}
