// Changing the option rules, and what that does to matching.
import tasks
import server/scenarios { power_loss, set_disk_fault, start, wait, write_bytes }
import ../main { with_server }
import ../samples
import ./client { add_rule, publish, receive, send, sign_in, subscribe, token }

with scenarios

// A change whose connection was cut may still be on its way to a slow disk.
fn wait_for_unconfirmed_change(reply: Str) {
  if reply != "OK\n" { wait(10s) }
}

test "only an engineer can change the rules" {
  with_server(() => {
    add_rule("fill", "tank requires pump")
    expect send("ann", "RULE fill no tank\n").starts_with("ERR denied ")
    expect send("ann", "DROP fill\n").starts_with("ERR denied ")
    for at, guess in ["", "eve", "{token}x"] {
      reply = write_bytes("guesser-{at}", "SIGNIN {guess}\nDROP fill\n", 1s)
      expect reply.bytes() == "ERR token that isn't an engineer's token\n"
      expect reply.is_closed()
    }

    expect send("ann", "RULES\n") == "OK 1\nfill tank requires pump\n"
  })
}

test "if no engineers are set, nobody can change the rules" {
  with_server(has_engineer: false, () => {
    expect send("ann", "RULE fill no tank\n").starts_with("ERR denied ")
    expect send("ann", "SIGNIN\n").starts_with("ERR token ")
  })
}

test "rules shape each match until they're replaced or dropped" {
  with_server(() => {
    subscribe("ann", "battery")
    add_rule("heat", "heated tank requires thermostat")
    add_rule("power", "thermostat excludes battery")
    expect publish("heated tank") == "OK 0 matched 0 undecided\n"

    add_rule("power", "thermostat and battery requires charger")
    expect publish("heated tank", "Fill it.") == "OK 1 matched 0 undecided\n"
    expect receive("ann").contains("\nEXAMPLE battery, charger, heated tank, thermostat\n")

    expect send("engineer", "DROP heat\n") == "OK\n"
    expect send("engineer", "DROP heat\n").starts_with("ERR missing ")
    expect publish("heated tank", "Rinse it.") == "OK 1 matched 0 undecided\n"
    expect receive("ann").contains("\nEXAMPLE battery, heated tank\n")
    expect send("ann", "RULES\n") == "OK 1\npower thermostat and battery requires charger\n"
  })
}

test "a subscription that covers no buildable machine gets a warning, and stands" {
  with_server(() => {
    add_rule("power", "pump excludes battery")
    expect send("ann", "SUBSCRIBE ann pump and battery\n") == "OK unbuildable\n"
    expect publish("always") == "OK 0 matched 0 undecided\n"
    expect send("engineer", "DROP power\n") == "OK\n"
    expect publish("always", "Fill it.") == "OK 1 matched 0 undecided\n"
  })
}

test "a rule that leaves nothing buildable is refused, and the one that it would replace stays" {
  with_server(() => {
    add_rule("base", "tank")
    add_rule("fill", "tank requires pump")
    add_rule("quiet", "no fan")
    expect send("engineer", "RULE quiet no pump\n").starts_with("ERR conflict ")
    expect send("engineer", "RULES\n") == "OK 3\nbase tank\nfill tank requires pump\nquiet no fan\n"
  })
}

test "of two rules that contradict each other and arrive at once, just one is accepted" {
  with_server(() => {
    for connection in ["engineer", "colleague"] { sign_in(connection) }
    replies = simulate(
      only: [],
      () => tasks.all(
        () => send("engineer", "RULE with pump\n"),
        () => send("colleague", "RULE without no pump\n"),
      ),
    )
    expect (replies.0 == "OK\n") != (replies.1 == "OK\n")
    expect send("engineer", "RULES\n").starts_with("OK 1\n")
  })
}

test "no example that follows a rule's confirmation breaks that rule" {
  with_server(() => {
    sign_in("engineer")
    subscribe("engineer", "pump")
    (_, reply) = simulate(
      only: [],
      () => tasks.all(
        () => publish("tank"),
        () => send("engineer", "RULE fill tank requires valve\n"),
      ),
    )

    output = reply + receive("engineer")
    expect output.count("CHANGE") == 1
    if output.starts_with("OK\n") { expect output.contains("\nEXAMPLE pump, tank, valve\n") }
  })
}

test "an editor isn't missed if the rule that kept them out is dropped or loosened meanwhile" {
  with_server(() => {
    add_rule("power", "tank excludes battery")
    subscribe("engineer", "battery")

    // This manual always gets the passage, and so shows whether that was queued before the change.
    expect send("engineer", "SUBSCRIBE witness always\n") == "OK\n"
    change = each("DROP power\n", "RULE power tank and battery requires charger\n")
    (tally, reply) =
      simulate(only: [], () => tasks.all(() => publish("tank"), () => send("engineer", change)))

    output = reply + receive("engineer")
    expect output.count("CHANGE care witness 1\n") == 1
    expect tally == "OK {output.count("CHANGE")} matched 0 undecided\n"
    if output.starts_with("OK\n") { expect output.count("CHANGE care engineer 1\n") == 1 }
  })
}

test "a question that's too hard is undecided only for the editors whom it's hard for" {
  with_server(() => {
    rules = samples.crowding_rules(7)
    for at, rule in rules { add_rule("r{at}", rule) }
    subscribe("ann", "pump")
    subscribe("bob", "no crowded")
    expect send("cy", "SUBSCRIBE cy crowded\n") == "OK undecided\n"
    for at, wording in ["crowded", "not (no crowded and (fan or no fan))"] {
      expect publish(wording, "Draft {at}.") == "OK 0 matched 2 undecided\n"
      expect receive("ann") == "CHANGE care ann {at + 1}\nIF {wording}\nUNDECIDED\nDraft {at}.\n.\n"
      expect receive("bob") == ""
    }
  })
}

test "confirmed rules are in force after a power failure" {
  with_server(() => {
    add_rule("fill", "tank requires pump")
    add_rule("old", "tank requires fan")
    expect send("engineer", "DROP old\n") == "OK\n"

    power_loss()
    start([])
    subscribe("ann", "always")
    _ = publish("tank")
    expect receive("ann").contains("\nEXAMPLE pump, tank\n")
  })
}

test "a rule that can't be saved isn't in force" {
  with_server(() => {
    subscribe("ann", "always")
    sign_in("engineer")
    set_disk_fault(:full)
    expect send("engineer", "RULE gone no tank\n").starts_with("ERR down ")
    set_disk_fault(:ok)
    expect publish("tank") == "OK 1 matched 0 undecided\n"
  })
}

test "a rule that's stuck on its way to the disk holds up no subscription" {
  with_server(() => {
    sign_in("engineer")
    set_disk_fault(:slow(30s))
    expect send("engineer", "RULE gone no tank\n") == ""
    (reply, _) =
      simulate(only: [], () => tasks.all(() => publish("fan"), () => subscribe("ann", "always")))

    // The passage has to be saved too, so it follows the rule.
    expect reply == ""
    set_disk_fault(:ok)
    wait(1m)
    expect receive("author") == "OK 1 matched 0 undecided\n"
    expect publish("tank", "Fill it.") == "OK 0 matched 0 undecided\n"
  })
}

test "whatever fails, a confirmed rule is kept, and the rules that are listed are in force" {
  with_server(() => {
    add_rule("fill", "tank requires pump")
    reply = simulate(() => send("engineer", "RULE fill tank requires valve\n"))
    wait_for_unconfirmed_change(reply)

    subscribe("ann", "always")
    _ = publish("tank")
    option = if receive("ann").contains("\nEXAMPLE tank, valve\n") { "valve" } else { "pump" }
    expect send("ann", "RULES\n") == "OK 1\nfill tank requires {option}\n"
    if reply == "OK\n" { expect option == "valve" }
  })
}

test "whatever fails, a rule whose drop was confirmed doesn't come back" {
  with_server(() => {
    add_rule("power", "tank excludes battery")
    reply = simulate(() => send("engineer", "DROP power\n"))
    wait_for_unconfirmed_change(reply)

    subscribe("ann", "battery")
    is_dropped = publish("tank") == "OK 1 matched 0 undecided\n"
    expect send("author", "RULES\n")
      == if is_dropped { "OK 0\n" } else { "OK 1\npower tank excludes battery\n" }
    if reply == "OK\n" { expect is_dropped }
  })
}
