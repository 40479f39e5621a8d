// CONTENTS, FETCH and RECHECK.
import tasks
import server/scenarios { close, kill, power_loss, send_sigterm, set_disk_fault, start, wait }
import ../main { default_allowance, with_server }
import ./client {
  add_rule, expect_reply, fall_behind, headings, publish, read_to_end, receive, send, sign_in,
  subscribe,
}

with scenarios

// What an editor believes is in their manual, as lines of its contents.
type Binder { numbers: Map<Text, Text> = Map(), is_stale: Bool = true }

// Follows notices and contents. The passages' texts are at most a word, and their names a letter.
fn Binder.follow(edit self, output: Str) {
  for line in output.lines() {
    match line.words().list() {
      ["CHANGE", passage, _, number] => @numbers[passage] = number
      ["GONE", passage, _] => expect @numbers.swap_remove(passage) is not none or @is_stale
      ["RECHECK", _] => @is_stale = true
      ["OK", _] => self = Binder { is_stale: false }
      [passage, number] if passage.size == 1 => @numbers[passage] = number
      else => {}
    }
  }
}

fn expect_missing(connection: Str, request: Str) {
  expect send(connection, "{request}\n").starts_with("ERR missing ")
}

test "the contents are the passages in a manual of the same connection, in byte order" {
  with_server(() => {
    add_rule("power", "tank excludes battery")
    for passage in ["b fan", "a.1 pump", "Z always", "a tank", "a-1 fan", "b pump\nNew."] {
      expect send("author", "PUBLISH {passage}\n.\n") == "OK 0 matched 0 undecided\n"
    }

    expect send("ann", "SUBSCRIBE portable battery\nSUBSCRIBE empty never\n")
      == "OK\nOK unbuildable\n"
    expect send("ann", "CONTENTS portable\n") == "OK 4\nZ 3\na-1 5\na.1 2\nb 6\n"
    expect send("ann", "CONTENTS empty\n") == "OK 0\n"
    expect send("bob", "CONTENTS portable\n").starts_with("ERR missing ")
    expect send("ann", "CONTENTS portable empty\n").starts_with("ERR syntax ")
  })
}

test "the contents take in just the changes that were notified before them" {
  with_server(() => {
    _ = send("author", "PUBLISH a tank\n.\nPUBLISH b tank\n.\n")
    subscribe("ann", "pump")
    (_, reply) = simulate(
      only: [],
      () => tasks.all(
        () => send("author", "PUBLISH a fan\nNew.\n.\nWITHDRAW b\n"),
        () => send("ann", "CONTENTS ann\n"),
      ),
    )

    change = "CHANGE a ann 3\nIF fan\nEXAMPLE fan, pump\nNew.\n.\n"
    expect [
      "OK 2\na 1\nb 2\n{change}GONE b ann\n",
      "{change}OK 2\na 3\nb 2\nGONE b ann\n",
      "{change}GONE b ann\nOK 1\na 3\n",
    ].has(reply + receive("ann"))
  })
}

test "a fetched passage goes to one subscription, with an example under today's rules" {
  with_server(() => {
    _ = send("author", "PUBLISH care Heated  tank\r\n\t40 °C\r\n..\r\n.\r\n")
    add_rule("heat", "heated tank requires thermostat")
    _ = send("ann", "SUBSCRIBE one pump\nSUBSCRIBE other pump\nSUBSCRIBE cold no thermostat\n")
    subscribe("bob", "pump")
    expect send("ann", "FETCH care one\n")
      == "CHANGE care one 1\nIF Heated tank\nEXAMPLE heated tank, pump, thermostat\n"
        + "\t40 °C\n..\n.\nOK\n"
    expect receive("bob") == ""

    for arguments in ["care cold", "care bob", "Care one"] {
      expect send("ann", "FETCH {arguments}\n").starts_with("ERR missing ")
    }

    for arguments in ["care", "care one other"] {
      expect send("ann", "FETCH {arguments}\n").starts_with("ERR syntax ")
    }
  })
}

test "a fetch takes in just the changes that were notified before it" {
  with_server(() => {
    _ = send("author", "PUBLISH care tank\n.\n")
    subscribe("ann", "pump")
    (_, reply) = simulate(
      only: [],
      () => tasks.all(
        () => send("author", "WITHDRAW care\nPUBLISH care fan\n.\n"),
        () => send("ann", "FETCH care ann\n"),
      ),
    )

    change = "CHANGE care ann 2\nIF fan\nEXAMPLE fan, pump\n.\n"
    expect [
      "CHANGE care ann 1\nIF tank\nEXAMPLE pump, tank\n.\nOK\nGONE care ann\n{change}",
      "GONE care ann\nERR missing care isn't in ann\n{change}",
      "GONE care ann\n{change}{change}OK\n",
    ].has(reply + receive("ann"))
  })
}

test "an editor who has missed a notice gets no answer that's newer" {
  with_server(() => {
    fall_behind("ann")
    request = each("CONTENTS manual-0", "FETCH p3 manual-0")
    output = read_to_end("ann", after_sending: ".\n{request}\n")
    expect output.count("CHANGE") == 3 * 64 and not output.contains("p3")
    expect output.ends_with("\nBYE behind\n")
  })
}

test "a change to the rules sends one RECHECK for each time that contents were given" {
  with_server(() => {
    _ = send("ann", "SUBSCRIBE one pump\nSUBSCRIBE other fan\nCONTENTS one\nCONTENTS one\n")
    _ = send("bob", "SUBSCRIBE one pump\nCONTENTS one\nUNSUBSCRIBE one\nSUBSCRIBE one pump\n")
    _ = send("cy", "SUBSCRIBE one pump\nCONTENTS one\n")
    close("cy")

    sign_in("engineer")
    expect send("engineer", "RULE bad never\nDROP absent\n").count("ERR ") == 2
    expect receive("ann") == ""

    add_rule("fill", "tank requires pump")
    add_rule("cool", "pump requires fan")
    expect receive("ann") == "RECHECK one\n"
    expect receive("bob") == ""

    expect send("ann", "CONTENTS other\n") == "OK 0\n"
    add_rule("fill", "tank requires pump")
    expect receive("ann") == "RECHECK other\n"
  })
}

test "contents that miss a change to the rules are followed by a RECHECK, and no others are" {
  with_server(() => {
    add_rule("power", "tank excludes battery")
    _ = publish("tank")
    subscribe("ann", "battery")
    was_listed = each(false, true)
    if was_listed { expect send("ann", "CONTENTS ann\n") == "OK 0\n" }
    (_, reply) = simulate(
      only: [],
      () => tasks.all(() => send("engineer", "DROP power\n"), () => send("ann", "CONTENTS ann\n")),
    )

    output = reply + receive("ann")
    expect output == "OK 0\nRECHECK ann\n"
      or output == "{if was_listed { "RECHECK ann\n" } else { "" }}OK 1\ncare 1\n"
  })
}

test "whatever others do meanwhile, an editor who follows the notices has just their passages" {
  with_server(() => {
    add_rule("power", "tank excludes battery")
    _ = send("author", "PUBLISH a tank\n.\nPUBLISH b pump\n.\nPUBLISH c no battery\n.\n")
    rule_change = each("DROP power\n", "RULE noise pump excludes battery\n", "")

    // Either the author's conditions are for other machines, or they're equivalent to the kept
    // ones. Each of those publishes is a repeat, unless the rival's is saved first.
    (for_b, for_c, mine, ours) = each(
      ("no battery", "pump", "Mine.\n", "Ours.\n"),
      ("no battery", "pump", "", ""),
      ("no battery", "pump", "", "Ours.\n"),
      ("(Pump)", "no battery", "", ""),
      ("(Pump)", "no battery", "", "Ours.\n"),
    )
    (output, replies, _, _) = simulate(
      only: [],
      () => tasks.all(
        () => send("ann", "SUBSCRIBE ann battery\nCONTENTS ann\n"),
        () => send("author", "PUBLISH b {for_b}\n{mine}.\nPUBLISH c {for_c}\n{mine}.\n"),
        () => send("rival", "PUBLISH c tank\n{ours}.\nWITHDRAW a\nPUBLISH b fan\n{ours}.\n"),
        () => send("engineer", rule_change),
      ),
    )

    var binder = Binder {}
    binder.follow(output + receive("ann"))
    if binder.is_stale { binder.follow(send("ann", "CONTENTS ann\n")) }

    kill()
    start([])
    var latest = Binder {}
    latest.follow(send("bob", "SUBSCRIBE bob battery\nCONTENTS bob\n"))
    expect binder == latest and not latest.is_stale

    was_author_first = send("bob", "FETCH b bob\n").contains("\nIF fan\n")
    expect replies.starts_with("OK unchanged\n") == (for_b == "(Pump)" and was_author_first)
  })
}

test "a disk that's stuck holds up no contents, which leave out what isn't saved" {
  with_server(() => {
    _ = publish("tank")
    subscribe("ann", "always")
    set_disk_fault(:slow(30s))
    expect send("author", "WITHDRAW care\n") == ""
    expect send("ann", "CONTENTS ann\n") == "OK 1\ncare 1\n"
  })
}

test "whatever fails, what was confirmed or told is kept, and no number is used twice" {
  with_server(() => {
    _ = publish("tank")
    subscribe("ann", "always")
    is_withdrawal = each(false, true)
    request = if is_withdrawal { "WITHDRAW care\n" } else { "PUBLISH care fan\n.\n" }
    (reply, notice) = simulate(() => tasks.all(() => send("author", request), () => receive("ann")))
    wait(10s)
    power_loss()
    start([])

    subscribe("bob", "always")
    contents = send("bob", "CONTENTS bob\n")
    is_saved = contents != "OK 1\ncare 1\n"
    if is_saved {
      expect contents == if is_withdrawal { "OK 0\n" } else { "OK 1\ncare 2\n" }
    }

    if reply.starts_with("OK") or notice.contains(" care ") { expect is_saved }
    if reply.starts_with("ERR") and not reply.contains("it may have been saved") {
      expect not is_saved
    }

    number = if is_saved and not is_withdrawal { 3 } else { 2 }
    expect headings(send("bob", "PUBLISH next tank\n.\n")) == ["CHANGE next bob {number}"]
  })
}

test "a manual is brought up to date through publishes, rules, withdrawals and restarts" {
  with_server(allowance: default_allowance, () => {
    add_rule("heating", "heated tank requires thermostat")
    add_rule("power", "thermostat excludes battery")
    expect_reply("editor", "SUBSCRIBE workshop pump\nSUBSCRIBE portable battery", "OK\nOK")
    expect_reply(
      "author",
      "PUBLISH draining heated tank\nLet it cool.\n.",
      "OK 1 matched 0 undecided",
    )
    expect_reply("author", "PUBLISH lifting always\n.", "OK 2 matched 0 undecided")
    expect headings(receive("editor"))
      == ["CHANGE draining workshop 1", "CHANGE lifting workshop 2", "CHANGE lifting portable 2"]

    expect_reply("editor", "CONTENTS workshop", "OK 2\ndraining 1\nlifting 2")
    expect_reply("editor", "CONTENTS portable", "OK 1\nlifting 2")
    expect_missing("editor", "FETCH draining portable")
    expect_missing("author", "CONTENTS workshop")

    expect_reply("author", "PUBLISH lifting no battery\nLift it.\n.", "OK 1 matched 0 undecided")
    expect headings(receive("editor")) == ["CHANGE lifting workshop 3", "GONE lifting portable"]
    expect_reply(
      "author",
      "PUBLISH lifting no battery\nLift it slowly.\n.",
      "OK 1 matched 0 undecided",
    )
    expect headings(receive("editor")) == ["CHANGE lifting workshop 4"]

    expect_reply("editor", "SUBSCRIBE spares always", "OK")
    expect send("engineer", "RULE bad never\n").starts_with("ERR conflict ")
    expect receive("editor") == ""
    expect_reply("engineer", "DROP power", "OK")
    expect receive("editor") == "RECHECK workshop\nRECHECK portable\n"
    expect_reply("engineer", "RULE cooling pump requires fan", "OK")
    expect_reply("editor", "CONTENTS portable", "OK 1\ndraining 1")
    expect_reply(
      "editor",
      "FETCH draining portable",
      """
        CHANGE draining portable 1
        IF heated tank
        EXAMPLE battery, heated tank, thermostat
        Let it cool.
        .
        OK
        """,
    )

    expect_reply("author", "WITHDRAW lifting", "OK")
    expect receive("editor") == "GONE lifting workshop\nGONE lifting spares\n"
    expect_missing("author", "WITHDRAW lifting")
    expect_missing("editor", "FETCH lifting workshop")

    close("editor")
    for passage in [
      "Wiring fan",
      "draining heated tank\nLet it cool for an hour.",
      "scrap always",
    ] {
      expect_reply("author", "PUBLISH {passage}\n.", "OK 0 matched 0 undecided")
    }

    expect_reply("author", "WITHDRAW scrap", "OK")
    kill()
    start([])
    close("author")
    expect_reply("editor", "SUBSCRIBE workshop pump", "OK")
    expect_reply("editor", "CONTENTS workshop", "OK 2\nWiring 5\ndraining 6")
    expect send("editor", "FETCH draining workshop\n")
      .ends_with("\nLet it cool for an hour.\n.\nOK\n")
    expect_reply("author", "PUBLISH scrap always\n.", "OK 1 matched 0 undecided")
    expect headings(receive("editor")) == ["CHANGE scrap workshop 8"]

    send_sigterm()
    start(["--listen", "127.0.0.1:8090", "--allowance", "0"])
    for connection in ["author", "editor"] { close(connection) }
    expect send("editor", "SUBSCRIBE workshop pump\n").starts_with("OK")
    expect_reply(
      "editor",
      "CONTENTS workshop",
      "OK 3\nWiring 5 undecided\ndraining 6\nscrap 8 undecided",
    )
    expect_reply(
      "editor",
      "FETCH Wiring workshop",
      "CHANGE Wiring workshop 5\nIF fan\nUNDECIDED\n.\nOK",
    )
    expect_reply("author", "WITHDRAW Wiring", "OK")
    expect receive("editor") == "GONE Wiring workshop\n"
  })
}
