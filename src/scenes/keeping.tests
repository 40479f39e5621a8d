// Saving and withdrawing passages, and who is told that one is gone.
import tasks
import server/scenarios { set_disk_fault, wait }
import ../main { with_server }
import ./client { add_rule, headings, publish, receive, send, subscribe }

with scenarios

test "a passage that can't be saved reaches nobody, and takes no number" {
  with_server(() => {
    subscribe("ann", "always")
    set_disk_fault(:full)
    expect publish("tank") == "ERR down it wasn't saved\n"
    expect receive("ann") == ""

    set_disk_fault(:ok)
    expect publish("tank") == "OK 1 matched 0 undecided\n"
    expect receive("ann").starts_with("CHANGE care ann 1\n")
  })
}

test "a passage on its way to the disk is told to nobody, and holds up no subscription" {
  with_server(() => {
    subscribe("ann", "always")
    set_disk_fault(:slow(30s))
    expect publish("tank") == ""
    expect send("ann", "SUBSCRIBE newer tank\nUNSUBSCRIBE ann\n") == "OK\nOK\n"

    wait(1m)
    expect receive("author") == "OK 1 matched 0 undecided\n"
    expect receive("ann") == "CHANGE care newer 1\nIF tank\nEXAMPLE tank\nDrain it.\n.\n"
  })
}

test "a manual that loses a passage is told so once, and no other is" {
  with_server(() => {
    _ = send(
      "ann",
      "SUBSCRIBE portable battery\nSUBSCRIBE fixed no battery\nSUBSCRIBE dry no pump\n",
    )
    expect publish("pump") == "OK 2 matched 0 undecided\n"
    _ = receive("ann")

    expect publish("pump and no battery", "Fill it.") == "OK 1 matched 0 undecided\n"
    expect headings(receive("ann")) == ["GONE care portable", "CHANGE care fixed 2"]
    expect publish("pump and no battery", "Rinse it.") == "OK 1 matched 0 undecided\n"
    expect headings(receive("ann")) == ["CHANGE care fixed 3"]

    expect send("author", "WITHDRAW care\n") == "OK\n"
    expect receive("ann") == "GONE care fixed\n"
    expect send("author", "WITHDRAW care\n").starts_with("ERR missing ")
    expect send("author", "WITHDRAW\n").starts_with("ERR syntax ")
    expect receive("ann") == ""
  })
}

test "whether a passage was in a manual goes by today's rules, and not by what was sent" {
  with_server(() => {
    subscribe("ann", "battery")
    expect publish("tank") == "OK 1 matched 0 undecided\n"
    _ = receive("ann")
    subscribe("bob", "pump")
    add_rule("power", "tank excludes battery")

    expect send("author", each("WITHDRAW care\n", "PUBLISH care never\n.\n")).starts_with("OK")
    expect receive("ann") == ""
    expect receive("bob") == "GONE care bob\n"
  })
}

test "of two requests that take a passage out of a manual at once, just one says that it's gone" {
  with_server(() => {
    _ = publish("tank")
    subscribe("ann", "tank")
    requests: List<Text> = ["WITHDRAW care\n", each("WITHDRAW care\n", "PUBLISH care no tank\n.\n")]
    simulate(only: [], () => _ = tasks.map_index(2, i => send("author-{i}", requests[i])))
    expect receive("ann") == "GONE care ann\n"
  })
}
