// Who gets a published passage, and in what order.
import tasks
import server/scenarios { close, write_bytes }
import ../main { with_server }
import ./client { publish, receive, send, subscribe }

with scenarios

fn passages_in(output: Str) -> List<Text> {
  output.lines().filter_map(line => Text(try (try line.strip_prefix("CHANGE ")).words().first()))
}

test "a passage goes to the editors that it could touch, with an example machine" {
  with_server(() => {
    subscribe("ann", "pump")
    subscribe("bob", "export motor")
    expect publish("Heated tank and\r no export motor") == "OK 1 matched 0 undecided\n"
    expect receive("ann")
      == "CHANGE care ann 1\nIF Heated tank and no export motor\nEXAMPLE heated tank, pump\nDrain it.\n.\n"
    expect receive("bob") == ""
  })
}

test "each of a connection's manuals gets a notice, until it unsubscribes" {
  with_server(() => {
    _ = send("ann", "SUBSCRIBE basic no pump\nSUBSCRIBE deluxe pump\n")
    expect publish("always") == "OK 2 matched 0 undecided\n"
    expect receive("ann")
      == "CHANGE care basic 1\nIF always\nEXAMPLE\nDrain it.\n.\n"
        + "CHANGE care deluxe 1\nIF always\nEXAMPLE pump\nDrain it.\n.\n"

    expect send("ann", "UNSUBSCRIBE deluxe\n") == "OK\n"
    expect publish("pump", "Fill it.") == "OK 0 matched 0 undecided\n"
    expect receive("ann") == "GONE care basic\n"
  })
}

test "if the solver runs out of allowance, the passage is delivered as undecided" {
  with_server(allowance: 0, () => {
    subscribe("ann", "pump or fan")
    expect publish("tank") == "OK 0 matched 1 undecided\n"
    expect receive("ann") == "CHANGE care ann 1\nIF tank\nUNDECIDED\nDrain it.\n.\n"
  })
}

test "a passage's lines arrive as they were sent" {
  with_server(() => {
    subscribe("ann", "always")
    _ = send("author", "PUBLISH care a\r\n\t40 °C\r\n\r\n..\r\nOK\r\n.\r\n")
    expect receive("ann") == "CHANGE care ann 1\nIF a\nEXAMPLE a\n\t40 °C\n\n..\nOK\n.\n"
  })
}

test "a refused passage goes to nobody, and its text isn't run as commands" {
  with_server(() => {
    subscribe("ann", "always")
    expect send("ann", "PUBLISH care a and\nUNSUBSCRIBE ann\n.\n")
      == "ERR syntax expected an option at column 6 of the condition\n"
    expect send("ann", "PUBLISH care a\nfake\r.\rend\n.\n")
      == "ERR syntax the text has a control character\n"
    expect write_bytes("ann", concat(["PUBLISH care a\n", [0xff], "\n.\n"]), 1s).bytes()
      == "ERR syntax the text isn't UTF-8\n"

    expect send("long", "PUBLISH care a\n{"line\n".repeat(14_000)}.\n") == "BYE too_long\n"
    _ = send("cut", "PUBLISH care a\nThe first half\n")
    close("cut")
    expect receive("ann") == ""
  })
}

test "passages that are published at once reach every editor once, in the same order" {
  with_server(() => {
    for editor in ["ann", "bob"] { subscribe(editor, "pump") }
    simulate(only: [], () => {
      _ = tasks.map_index(3, i => send("author-{i}", "PUBLISH p{i} tank\n.\n"))
    })

    notices = receive("ann")
    for i in 0..3 { expect notices.count("CHANGE p{i} ann ") == 1 }
    expect notices.lines().filter_map(line => line.words().get(3)) == ["1", "2", "3"]
    expect receive("bob") == notices.replace("ann", "bob")
  })
}

test "an editor who changes a subscription during a match gets no example for the old one" {
  with_server(() => {
    subscribe("ann", "pump")
    (_, replies) = simulate(
      only: [],
      () => tasks.all(
        () => publish("tank"),
        () => send("ann", "UNSUBSCRIBE ann\nSUBSCRIBE ann no pump\n"),
      ),
    )

    (_, after_unsubscribing) = (replies + receive("ann")).cut_text("OK\n")
    expect after_unsubscribing is some(rest) and not rest.contains("EXAMPLE pump")
  })
}

test "an editor who replaces a subscription during a match, with no gap, gets the passage" {
  with_server(() => {
    subscribe("ann", "pump")
    (_, replies) = simulate(
      only: [],
      () => tasks.all(
        () => publish("tank"),
        () => send("ann", "SUBSCRIBE wider pump or fan\nUNSUBSCRIBE ann\n"),
      ),
    )

    expect (replies + receive("ann")).contains("CHANGE care ")
  })
}

test "however subscriptions come and go during publishes, no editor's passages have a gap" {
  with_server(() => {
    for editor in ["ann", "bob"] { subscribe(editor, "pump") }
    replacements = each(1, 3)
    (_, from_bob, from_cy) = simulate(
      only: [],
      () => tasks.all(
        () => tasks.map_index(2, i => send("author-{i}", "PUBLISH p{i} a\n.\nPUBLISH q{i} a\n.\n")),
        () => send(
          "bob",
          "SUBSCRIBE new fan\nUNSUBSCRIBE bob\nSUBSCRIBE bob pump\nUNSUBSCRIBE new\n".repeat(
            replacements
          ),
        ),
        () => send("cy", "SUBSCRIBE cy fan\n"),
      ),
    )

    published = passages_in(receive("ann"))
    expect published.size == 4

    // Bob always has a subscription, and at times has two.
    var for_bob = passages_in(from_bob + receive("bob"))
    for_bob.dedup()
    expect for_bob == published

    for_cy = passages_in(from_cy + receive("cy"))
    expect for_cy == published.last_items(for_cy.size)
  })
}
