// Editors who miss a notice, and so are cut off.
import server/scenarios { becomes_true, stored_rows }
import ../main { with_server }
import ./client { headings, publish, read_to_end, receive, send, subscribe, subscribe_to_quota }

with scenarios

test "an editor who stops reading delays nobody, and is cut off with no gap in what they got" {
  with_server(() => {
    _ = subscribe_to_quota("ann", "tank")
    text = "x".repeat(60_000)
    replies = List.filled_by(6, i => send("author", "PUBLISH p{i} tank\n{text}\n.\n"))
    accepted = replies.count(reply => reply == "OK 64 matched 0 undecided\n")
    expect accepted == 4
    expect replies[accepted..].all(reply => reply == "OK 0 matched 0 undecided\n")

    subscribe("bob", "tank")
    expect publish("tank") == "OK 1 matched 0 undecided\n"
    expect receive("bob").starts_with("CHANGE care bob 7\n")

    output = read_to_end("ann")
    expect output.ends_with("\n.\nBYE behind\n")
    expect headings(output)
      == List.filled_by(64 * accepted, i => "CHANGE p{i / 64} manual-{i % 64} {i / 64 + 1}")
  })
}

test "if a saved change's notices are lost, the editors are cut off, and can then catch up" {
  with_server(trouble: :lost_notices, () => {
    subscribe("ann", "always")
    expect send("author", "RULES\n") == "OK 0\n"
    is_busy = each(false, true)
    expect becomes_true(20s, () => stored_rows("shelf.passages").size == 1)
    if is_busy { expect publish("tank") == "OK 0 matched 0 undecided\n" }
    expect read_to_end("ann") == "BYE behind\n"

    expect send("author", "SUBSCRIBE all always\nCONTENTS all\n")
      == "OK\n{if is_busy { "OK 2\ncare 2" } else { "OK 1" }}\nlost 1\n"
  })
}

test "an editor who keeps reading is never cut off" {
  with_server(() => {
    _ = subscribe_to_quota("ann", "tank")
    for i in 0..5 {
      expect publish("tank", "{i}".repeat(60_000)).starts_with("OK 64 ")
      expect receive("ann").count("CHANGE") == 64
    }
  })
}
