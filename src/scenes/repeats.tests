// Publishing a passage again, with the kept text.
import tasks
import server/scenarios { close, kill, power_loss, set_disk_fault, start, wait, write_bytes_until }
import ../main { default_allowance, with_server }
import ../samples
import ./client {
  add_rule, expect_reply, headings, publish, read_to_end, receive, send, subscribe, token, unplug,
}

with scenarios

// These are equivalent. Once `crowd` has run, the first is ruled out of a manual for "pump". The
// second has no normal form, and is undecided there.
const direct = "crowded and no pump"

const roundabout: Text = "crowded and (pump requires (a or b) and (a or no b) and (no a or b)"
  + " and (no a or no b)) and (crowded or {samples.pairs(16)})"

fn crowd() {
  rules = samples.crowding_rules(7)
  requests = List.filled_by(rules.size, at => "RULE r{at} {rules[at]}\n")
  _ = write_bytes_until(
    "engineer",
    "SIGNIN {token}\n{requests.join("")}",
    30s,
    reply => reply.bytes().utf8_lossy().count("OK\n") > rules.size,
  )
}

// Publishes a passage, which has to be sent to the editor's workshop manual with this number.
fn expect_change(name: Str, condition: Str, text: Str, number: Int) {
  expect_reply("author", "PUBLISH {name} {condition}\n{text}.", "OK 1 matched 0 undecided")
  expect headings(receive("editor")) == ["CHANGE {name} workshop {number}"]
}

fn expect_repeat(name: Str, condition: Str, text: Str) {
  expect_reply("author", "PUBLISH {name} {condition}\n{text}.", "OK unchanged")
  expect receive("editor") == ""
}

test "a repeat is sent to nobody, and keeps its number" {
  with_server(() => {
    subscribe("ann", "pump")
    _ = publish("tank")
    _ = receive("ann")

    wording = each("tank", "not no Tank", "tank and (fan or no fan)")
    expect publish(wording) == "OK unchanged\n"
    expect send("ann", "FETCH care ann\n")
      == "CHANGE care ann 1\nIF {wording}\nEXAMPLE pump, tank\nDrain it.\n.\nOK\n"
    expect publish(wording, "drain it.") == "OK 1 matched 0 undecided\n"
    expect headings(receive("ann")) == ["CHANGE care ann 2"]
  })
}

test "the kept text for other machines is told to every manual that has it or had it" {
  with_server(() => {
    _ = send("ann", "SUBSCRIBE portable battery\nSUBSCRIBE fixed no battery\n")
    _ = send("bob", "SUBSCRIBE all always\nSUBSCRIBE dry no pump\n")
    _ = publish("pump and no battery")
    _ = send("author", "PUBLISH later never\n.\n")
    expect headings(receive("ann") + receive("bob")) == ["CHANGE care fixed 1", "CHANGE care all 1"]

    expect publish("pump and battery") == "OK 2 matched 0 undecided\n"
    expect receive("ann")
      == "CHANGE care portable 3\nIF pump and battery\nEXAMPLE battery, pump\nDrain it.\n.\n"
        + "GONE care fixed\n"
    expect publish("pump and battery") == "OK unchanged\n"
    expect send("ann", "CONTENTS portable\nCONTENTS fixed\n") == "OK 1\ncare 3\nOK 0\n"
    expect headings(receive("bob")) == ["CHANGE care all 3"]
  })
}

test "conditions that have no normal form make a repeat just if they're equivalent" {
  with_server(allowance: default_allowance, () => {
    subscribe("ann", "{samples.none_of("model", 13)} and pump")
    expect publish(samples.pairs(13)) == "OK 0 matched 0 undecided\n"
    expect publish(samples.pairs(14)) == "OK 1 matched 0 undecided\n"
    expect publish("never or {samples.pairs(14)}") == "OK unchanged\n"
    expect publish(samples.pairs(13)) == "OK 0 matched 0 undecided\n"
    expect headings(receive("ann")) == ["CHANGE care ann 2", "GONE care ann"]
  })
}

test "with no allowance, only the same wording or normal form makes a repeat" {
  with_server(allowance: 0, () => {
    _ = publish("tank or pump")
    expect publish("not (no pump and no tank)") == "OK unchanged\n"
    _ = publish(samples.pairs(13))
    expect publish(samples.pairs(13)) == "OK unchanged\n"
    expect publish("({samples.pairs(13).upper_ascii()})") == "OK unchanged\n"
    expect publish("never or {samples.pairs(13)}") == "OK 0 matched 0 undecided\n"
  })
}

test "a repeat is told to just the manuals where its wording changes whether it's undecided" {
  with_server(() => {
    crowd()
    subscribe("ann", "pump")
    subscribe("bob", "always")
    expect publish(direct) == "OK 0 matched 1 undecided\n"
    expect headings(receive("bob")) == ["CHANGE care bob 1"]

    expect publish(roundabout) == "OK unchanged\n"
    expect receive("ann") == "CHANGE care ann 1\nIF {roundabout}\nUNDECIDED\nDrain it.\n.\n"
    for condition in ["({roundabout})", direct] { expect publish(condition) == "OK unchanged\n" }
    expect receive("ann") == "GONE care ann\n"
    expect receive("bob") == ""
  })
}

test "two authors who publish the very same passage at once send one notice, with one number" {
  with_server(() => {
    // Either the text is new, or the condition is.
    is_new = each(false, true)
    _ = publish(if is_new { "tank" } else { "no pump" })
    subscribe("ann", "pump")

    request = "PUBLISH care tank\n{if is_new { "Fill" } else { "Drain" }} it.\n.\n"
    replies = simulate(only: [], () => tasks.map_index(2, i => send("author-{i}", request)))
    expect replies.sorted() == ["OK 1 matched 0 undecided\n", "OK unchanged\n"]

    _ = publish("tank", "Rinse it.")
    expect headings(receive("ann")) == ["CHANGE care ann 2", "CHANGE care ann 3"]
  })
}

test "a publish isn't a repeat if another author changed its condition meanwhile" {
  with_server(() => {
    _ = publish("tank")
    subscribe("ann", "pump")
    wording = each("tank", "(Tank)")
    (reply, rival_reply) = simulate(
      only: [],
      () => tasks.all(
        () => publish(wording),
        () => send("rival", "PUBLISH care fan\nDrain it.\n.\n"),
      ),
    )

    expect rival_reply == "OK 1 matched 0 undecided\n"
    from_rival = "CHANGE care ann 2\nIF fan\nEXAMPLE fan, pump\nDrain it.\n.\n"
    if reply == "OK unchanged\n" {
      expect send("ann", "CONTENTS ann\n") == "{from_rival}OK 1\ncare 2\n"
    } else {
      expect reply == "OK 1 matched 0 undecided\n"
      expect receive("ann")
        == "{from_rival}CHANGE care ann 3\nIF {wording}\nEXAMPLE pump, tank\nDrain it.\n.\n"
    }
  })
}

test "a publish isn't a repeat if another author replaced or withdrew its text meanwhile" {
  with_server(() => {
    _ = publish("tank")
    subscribe("ann", "pump")
    wording = each("tank", "(Tank)")
    is_withdrawal = each(false, true)
    request = if is_withdrawal { "WITHDRAW care\n" } else { "PUBLISH care tank\nFill it.\n.\n" }
    (reply, _) =
      simulate(only: [], () => tasks.all(() => publish(wording), () => send("rival", request)))

    from_rival = if is_withdrawal {
      "GONE care ann\n"
    } else {
      "CHANGE care ann 2\nIF tank\nEXAMPLE pump, tank\nFill it.\n.\n"
    }

    if reply == "OK unchanged\n" {
      expect receive("ann") == from_rival
      expect send("ann", "CONTENTS ann\n")
        == if is_withdrawal { "OK 0\n" } else { "OK 1\ncare 2\n" }
    } else {
      number = if is_withdrawal { 2 } else { 3 }
      expect reply == "OK 1 matched 0 undecided\n"
      expect receive("ann")
        == "{from_rival}CHANGE care ann {number}\nIF {wording}\nEXAMPLE pump, tank\nDrain it.\n.\n"
    }
  })
}

test "a repeat is confirmed only once it's saved, and an editor who joins meanwhile is told" {
  with_server(() => {
    crowd()
    _ = publish(direct)
    set_disk_fault(:full)
    expect publish(roundabout) == "ERR down it wasn't saved\n"

    set_disk_fault(:slow(30s))
    expect publish(roundabout) == ""
    expect send("ann", "SUBSCRIBE ann pump\nCONTENTS ann\n") == "OK\nOK 0\n"
    wait(1m)
    expect receive("author") == "OK unchanged\n"
    expect headings(receive("ann")) == ["CHANGE care ann 1"]
  })
}

test "whatever fails, a repeat that was confirmed or told is kept, and uses no number" {
  with_server(() => {
    crowd()
    _ = publish(direct)
    subscribe("ann", "pump")
    (reply, notice) = simulate(() => tasks.all(() => publish(roundabout), () => receive("ann")))
    wait(10s)
    power_loss()
    start([])

    subscribe("bob", "pump")
    contents = send("bob", "CONTENTS bob\n")
    is_saved = contents != "OK 0\n"
    if is_saved { expect contents == "OK 1\ncare 1 undecided\n" }
    if reply.starts_with("OK") or notice.contains(" care ") { expect is_saved }
    if reply.starts_with("ERR") and not reply.contains("it may have been saved") {
      expect not is_saved
    }

    expect headings(send("bob", "PUBLISH next tank\n.\n")) == ["CHANGE next bob 2"]
  })
}

test "the kept text with an equivalent condition makes a repeat, even after a restart" {
  with_server(allowance: default_allowance, () => {
    text = "Let it cool.\n"
    usual = "heated tank and no export motor"
    add_rule("heating", "heated tank requires thermostat")
    expect_reply("editor", "SUBSCRIBE workshop pump", "OK")
    expect_change("draining", usual, text, 1)
    expect_repeat("draining", usual, text)
    expect_reply("editor", "CONTENTS workshop", "OK 1\ndraining 1")

    expect_reply(
      "author",
      "PUBLISH draining not (Export Motor or no Heated Tank)\r\nLet it cool.\r\n.\r",
      "OK unchanged",
    )
    expect_reply(
      "editor",
      "FETCH draining workshop",
      """
        CHANGE draining workshop 1
        IF not (Export Motor or no Heated Tank)
        EXAMPLE heated tank, pump, thermostat
        Let it cool.
        .
        OK
        """,
    )

    expect_change("draining", usual, "Let it cool. \n", 2)
    expect_change("draining", usual, text, 3)

    expect_change("filling", "heated tank", text, 4)
    expect_reply("author", "WITHDRAW filling", "OK")
    expect receive("editor") == "GONE filling workshop\n"
    expect_change("filling", "heated tank", text, 5)

    expect send("author", "PUBLISH draining heated tank and\n{text}.\n").starts_with("ERR syntax ")
    expect_change("blank", "always", "", 6)
    expect_repeat("blank", "always", "")

    reordered = "no export motor and heated tank"
    expect_repeat("draining", reordered, text)
    kill()
    start([])
    for connection in ["author", "editor"] { close(connection) }
    expect_reply("editor", "SUBSCRIBE workshop pump", "OK")
    expect_reply("editor", "CONTENTS workshop", "OK 3\nblank 6\ndraining 3\nfilling 5")
    expect send("editor", "FETCH draining workshop\n").lines()[1] == "IF {reordered}"
    expect_repeat("draining", reordered, text)
    expect_change("draining", reordered, "Let it cool for an hour.\n", 7)
  })
}

test "a corrected condition reaches the editor, though the text is the same" {
  with_server(allowance: default_allowance, () => {
    expect_reply("editor", "SUBSCRIBE workshop pump\nSUBSCRIBE portable battery", "OK\nOK")
    expect_reply("author", "PUBLISH warn battery\n{unplug}.", "OK 2 matched 0 undecided")
    expect headings(receive("editor")) == ["CHANGE warn workshop 1", "CHANGE warn portable 1"]

    expect_reply("author", "PUBLISH warn no battery\n{unplug}.", "OK 1 matched 0 undecided")
    expect receive("editor")
      == "CHANGE warn workshop 2\nIF no battery\nEXAMPLE pump\n{unplug}.\nGONE warn portable\n"
    expect_repeat("warn", "not (Battery)", unplug)
    expect_reply("editor", "CONTENTS workshop", "OK 1\nwarn 2")

    kill()
    start([])
    close("editor")
    expect_reply("editor", "SUBSCRIBE workshop pump\nCONTENTS workshop", "OK\nOK 1\nwarn 2")
  })
}

test "neither the rules nor the order of a list play a part in what's equivalent" {
  with_server(allowance: default_allowance, () => {
    add_rule("heating", "heated tank requires thermostat")
    expect_reply("editor", "SUBSCRIBE workshop pump", "OK")
    expect_change("draining", "heated tank", unplug, 1)
    expect_change("draining", "heated tank and thermostat", unplug, 2)

    expect_change("list", samples.pairs(20), unplug, 3)
    expect_repeat(
      "list",
      samples.pairs(20).split_text(" or ").list().reversed().join(" or "),
      unplug,
    )
    expect_change("list", samples.pairs(21), unplug, 4)
  })
}

test "a publish is compared with an earlier save that was left on its way to the disk" {
  with_server(trouble: :lost_notices, () => {
    expect send("author", "PUBLISH lost tank\nOld.\n.\n") == "OK 0 matched 0 undecided\n"
    subscribe("ann", "always")
    set_disk_fault(:slow(20s))
    wait(12s)

    // The passage that has no text is now being saved.
    is_repeat = each(false, true)
    expect send("author", "PUBLISH lost tank\n{if is_repeat { "" } else { "Old.\n" }}.\n") == ""
    wait(2m)
    expect receive("author")
      == if is_repeat { "OK unchanged\n" } else { "OK 0 matched 0 undecided\n" }
    expect read_to_end("ann") == "BYE behind\n"
    expect send("author", "SUBSCRIBE all always\nCONTENTS all\n")
      == "OK\nOK 1\nlost {if is_repeat { 2 } else { 3 }}\n"
  })
}

test "conditions that no machine meets are equivalent, unless only the rules rule one out" {
  with_server(allowance: default_allowance, () => {
    add_rule("power", "heated tank excludes battery")
    expect_reply("editor", "SUBSCRIBE m always", "OK")
    expect_reply("author", "PUBLISH p pump and no pump\n{unplug}.", "OK 0 matched 0 undecided")
    expect_repeat("p", "never", unplug)
    expect_reply(
      "author",
      "PUBLISH p heated tank and battery\n{unplug}.",
      "OK 0 matched 0 undecided",
    )

    expect_reply("engineer", "DROP power", "OK")
    expect_reply("editor", "CONTENTS m", "OK 1\np 2")
  })
}
