// Conditions that list their variants, and so have a large normal form or none.
import server/scenarios { power_loss, start }
import ../main { default_allowance, with_server }
import ../samples
import ../syntax
import ./client { add_rule, expect_reply, publish, receive, send, subscribe, unplug }

with scenarios

// The variants "model i and market j", for i <= j <= 14, in order of `key`.
fn triangle(key: fn(Int, Int) -> (Int, Int)) -> Text {
  var variants = List<(Int, Int)>()
  for i in 1..=14 {
    for j in i..=14 { variants.push((i, j)) }
  }

  variants.sorted_by(((i, j)) => key(i, j)).map(((i, j)) => "model {i} and market {j}").join(" or ")
}

// Publishes a passage, which has to reach just these editors, each with an example that fits.
fn expect_to_reach(passage: Str, reached: [Str], editors: Map<Text, Text>, rules: Str = "always") {
  expect publish(passage) == "OK {reached.size} matched 0 undecided\n"
  for editor, subscription in editors {
    lines = receive(editor).lines().map(line => Text(line))
    expect lines.size == if reached.has(editor) { 5 } else { 0 }
    if lines.is_empty() { continue }
    expect lines[2].starts_with("EXAMPLE")
    machine = Set.of(lines[2].trim_prefix("EXAMPLE").split(',').map(option => Text(option.trim())))
    for condition in [passage, subscription, rules] {
      expect syntax.parse(condition).holds(machine)
    }
  }

  expect send("author", "WITHDRAW care\n") == "OK\n"
  for editor, _ in editors {
    expect receive(editor) == if reached.has(editor) { "GONE care {editor}\n" } else { "" }
  }
}

test "a list of variants is matched as a passage, a subscription or a rule, in any order" {
  with_server(allowance: default_allowance, () => {
    var editors = Map<Text, Text>()
    editors["seven"] = "model 7 and market 7"
    editors["home"] = samples.none_of("market", 14)
    for editor, condition in editors { subscribe(editor, condition) }
    expect_to_reach(samples.pairs(13), ["seven"], editors)
    expect_to_reach(triangle((i, j) => (i, j)), ["seven"], editors)
    expect_to_reach(triangle((i, j) => (j - i, i)), ["seven"], editors)
    expect_to_reach("pump", ["seven", "home"], editors)
    expect_to_reach("pump or pump and ({samples.pairs(20)})", ["seven", "home"], editors)

    editors["wide"] = samples.pairs(200)
    expect send("wide", "SUBSCRIBE wide {samples.pairs(200)}\n") == "OK\n"
    expect_to_reach("pump", ["seven", "home", "wide"], editors)
    expect_to_reach(samples.none_of("model", 200), ["home"], editors)

    motors = List.filled_by(13, i => "(model {i + 1} requires motor {i + 1})").join(" and ")
    add_rule("motors", motors)
    expect_to_reach("no motor 7", ["home", "wide"], editors, motors)
    expect send("engineer", "RULE bare model 3 and no motor 3\n").starts_with("ERR conflict ")

    power_loss()
    start([])
    expect send("ann", "RULES\n") == "OK 1\nmotors {motors}\n"
    expect send("ann", "SUBSCRIBE odd model 7 and no motor 7\n") == "OK unbuildable\n"
  })
}

test "a list of up to 20 variants is ruled out if a rule bans each of them" {
  count = each(1..=20)
  list = samples.pairs(count)
  with_server(allowance: default_allowance, () => {
    for i in 1..=count { add_rule("r{i}", "model {i} excludes market {i}") }
    expect_reply("editor", "SUBSCRIBE m pump", "OK")
    expect_reply("author", "PUBLISH p {list}\n{unplug}.", "OK 0 matched 0 undecided")
    expect_reply("editor", "SUBSCRIBE v {list}", "OK unbuildable")
    expect send("engineer", "RULE variants {list}\n").starts_with("ERR conflict ")

    expect_reply("engineer", "DROP r1", "OK")
    expect send("editor", "FETCH p m\n").lines()[2] == "EXAMPLE market 1, model 1, pump"
  })
}

test "a list of up to 20 variants is ruled out by its opposite" {
  list = samples.pairs(each(1..=20))
  with_server(allowance: default_allowance, () => {
    expect_reply("editor", "SUBSCRIBE m not ({list})", "OK")
    expect_reply("author", "PUBLISH p {list}\n{unplug}.", "OK 0 matched 0 undecided")
    add_rule("a", list)
    expect send("engineer", "RULE b not ({list})\n").starts_with("ERR conflict ")
  })
}

test "a list of variants is delivered as undecided if the allowance runs out" {
  with_server(allowance: 0, () => {
    subscribe("ann", "always")
    expect publish(samples.pairs(13)) == "OK 0 matched 1 undecided\n"
    expect receive("ann") == "CHANGE care ann 1\nIF {samples.pairs(13)}\nUNDECIDED\nDrain it.\n.\n"
  })
}
