// These tests run the real main on a simulated network, disk and clock.
import random
import tasks
import server/scenarios {
  becomes_true, checkpoint, close, kill, power_loss, send_sigterm, set_disk_fault, start,
  stored_rows, wait, write_bytes, write_bytes_until,
}
import ./condition
import ./model { Draft, Due, Label, Model, Person, Request, ShortSample }
import ./notice { Passage }
import ./samples
import ./scenes/client {
  add_rule, expect_reply, fall_behind, headings, publish, read_to_end, receive, send, sign_in,
  subscribe, subscribe_to_quota, token, unplug,
}
import ./syntax
import ./turns

with scenarios

// These are choices for `with_server`. With the default, no --allowance is passed.
const small_allowance = 20_000
pub const default_allowance: Size? = none

// What goes wrong 10 s after the start. Work takes no time in a scene, and memory never runs out,
// so no client could cause either.
pub type Trouble =
  | busy(turns.Queue)  // Every place is taken for a minute, as by other clients' slow requests.
  | lost_notices  // The passage "lost" is saved with no notices, as by a request that's killed.

// Starts the broker on empty data, and plays a scene against it.
pub fn with_server(
  allowance: Size? = small_allowance,
  has_engineer: Bool = true,
  trouble: Trouble? = none,
  scene: fn(),
) {
  var settings: List<Text> = ["--listen", "127.0.0.1:8090"]
  if allowance is some(steps) { settings += ["--allowance", "{steps}"] }
  if has_engineer { settings.push("ENGINEERS=eve:{token}") }

  if trouble is some(planned) {
    scenarios.run(() => main_with(planned), settings: settings.map(setting => setting[..]), scene)
  } else {
    scenarios.run(main, settings: settings.map(setting => setting[..]), scene)
  }
}

fn main_with(trouble: Trouble) -> u8 {
  {
    setup = read_setup()
    with saved_state.Store = setup.open_data() {
      tasks.cancel_when(() => setup.load_and_serve(), () => trouble.cause())
    }
  } catch _ {
    return 1
  }

  0
}

fn Trouble.cause(self) {
  _ = tasks.sleep(10s)
  match self {
    :busy(queue) =>
      tasks.each_index(queue.places, _ => turns.run(queue, () => _ = tasks.sleep(1m)) catch _ {})
    :lost_notices => {
      passage = Passage("lost", condition.parse("tank"), "")
      _ = rulebook.change_shelf(shelf => shelf.put(passage))
    }
  }

  _ = tasks.sleep(forever)  // Returning would stop the broker.
}

// ## Lists of variants

// The variants "model i and market j", for i <= j <= 14, in order of `key`.
fn triangle(key: fn(Int, Int) -> (Int, Int)) -> Text {
  var variants = List<(Int, Int)>()
  for i in 1..=14 {
    for j in i..=14 { variants.push((i, j)) }
  }

  variants.sorted_by(((i, j)) => key(i, j)).map(((i, j)) => "model {i} and market {j}").join(" or ")
}

// Publishes a passage, which has to reach just these editors, each with an example that fits.
fn expect_to_reach(passage: Str, reached: [Str], editors: Map<Text, Text>, rules: Str = "always") {
  expect publish(passage) == "OK {reached.size} matched 0 undecided\n"
  for editor, subscription in editors {
    lines = receive(editor).lines().map(line => Text(line))
    expect lines.size == if reached.has(editor) { 5 } else { 0 }
    if lines.is_empty() { continue }
    expect lines[2].starts_with("EXAMPLE")
    machine = Set.of(lines[2].trim_prefix("EXAMPLE").split(',').map(option => Text(option.trim())))
    for condition in [passage, subscription, rules] {
      expect syntax.parse(condition).holds(machine)
    }
  }

  expect send("author", "WITHDRAW care\n") == "OK\n"
  for editor, _ in editors {
    expect receive(editor) == if reached.has(editor) { "GONE care {editor}\n" } else { "" }
  }
}

test "a list of variants is matched as a passage, a subscription or a rule, in any order" {
  with_server(allowance: default_allowance, () => {
    var editors = Map<Text, Text>()
    editors["seven"] = "model 7 and market 7"
    editors["home"] = samples.none_of("market", 14)
    for editor, condition in editors { subscribe(editor, condition) }
    expect_to_reach(samples.pairs(13), ["seven"], editors)
    expect_to_reach(triangle((i, j) => (i, j)), ["seven"], editors)
    expect_to_reach(triangle((i, j) => (j - i, i)), ["seven"], editors)
    expect_to_reach("pump", ["seven", "home"], editors)
    expect_to_reach("pump or pump and ({samples.pairs(20)})", ["seven", "home"], editors)

    editors["wide"] = samples.pairs(200)
    expect send("wide", "SUBSCRIBE wide {samples.pairs(200)}\n") == "OK\n"
    expect_to_reach("pump", ["seven", "home", "wide"], editors)
    expect_to_reach(samples.none_of("model", 200), ["home"], editors)

    motors = List.filled_by(13, i => "(model {i + 1} requires motor {i + 1})").join(" and ")
    add_rule("motors", motors)
    expect_to_reach("no motor 7", ["home", "wide"], editors, motors)
    expect send("engineer", "RULE bare model 3 and no motor 3\n").starts_with("ERR conflict ")

    power_loss()
    start([])
    expect send("ann", "RULES\n") == "OK 1\nmotors {motors}\n"
    expect send("ann", "SUBSCRIBE odd model 7 and no motor 7\n") == "OK unbuildable\n"
  })
}

test "a list of up to 20 variants is ruled out if a rule bans each of them" {
  count = each(1..=20)
  list = samples.pairs(count)
  with_server(allowance: default_allowance, () => {
    for i in 1..=count { add_rule("r{i}", "model {i} excludes market {i}") }
    expect_reply("editor", "SUBSCRIBE m pump", "OK")
    expect_reply("author", "PUBLISH p {list}\n{unplug}.", "OK 0 matched 0 undecided")
    expect_reply("editor", "SUBSCRIBE v {list}", "OK unbuildable")
    expect send("engineer", "RULE variants {list}\n").starts_with("ERR conflict ")

    expect_reply("engineer", "DROP r1", "OK")
    expect send("editor", "FETCH p m\n").lines()[2] == "EXAMPLE market 1, model 1, pump"
  })
}

test "a list of up to 20 variants is ruled out by its opposite" {
  list = samples.pairs(each(1..=20))
  with_server(allowance: default_allowance, () => {
    expect_reply("editor", "SUBSCRIBE m not ({list})", "OK")
    expect_reply("author", "PUBLISH p {list}\n{unplug}.", "OK 0 matched 0 undecided")
    add_rule("a", list)
    expect send("engineer", "RULE b not ({list})\n").starts_with("ERR conflict ")
  })
}

test "a list of variants is delivered as undecided if the allowance runs out" {
  with_server(allowance: 0, () => {
    subscribe("ann", "always")
    expect publish(samples.pairs(13)) == "OK 0 matched 1 undecided\n"
    expect receive("ann") == "CHANGE care ann 1\nIF {samples.pairs(13)}\nUNDECIDED\nDrain it.\n.\n"
  })
}

// ## Connections

test "an editor who stops reading delays nobody, and is cut off with no gap in what they got" {
  with_server(() => {
    _ = subscribe_to_quota("ann", "tank")
    text = "x".repeat(60_000)
    replies = List.filled_by(6, i => send("author", "PUBLISH p{i} tank\n{text}\n.\n"))
    accepted = replies.count(reply => reply == "OK 64 matched 0 undecided\n")
    expect accepted == 4
    expect replies[accepted..].all(reply => reply == "OK 0 matched 0 undecided\n")

    subscribe("bob", "tank")
    expect publish("tank") == "OK 1 matched 0 undecided\n"
    expect receive("bob").starts_with("CHANGE care bob 7\n")

    output = read_to_end("ann")
    expect output.ends_with("\n.\nBYE behind\n")
    expect headings(output)
      == List.filled_by(64 * accepted, i => "CHANGE p{i / 64} manual-{i % 64} {i / 64 + 1}")
  })
}

test "if a saved change's notices are lost, the editors are cut off, and can then catch up" {
  with_server(trouble: :lost_notices, () => {
    subscribe("ann", "always")
    expect send("author", "RULES\n") == "OK 0\n"
    is_busy = each(false, true)
    expect becomes_true(20s, () => stored_rows("shelf.passages").size == 1)
    if is_busy { expect publish("tank") == "OK 0 matched 0 undecided\n" }
    expect read_to_end("ann") == "BYE behind\n"

    expect send("author", "SUBSCRIBE all always\nCONTENTS all\n")
      == "OK\n{if is_busy { "OK 2\ncare 2" } else { "OK 1" }}\nlost 1\n"
  })
}

test "an editor who keeps reading is never cut off" {
  with_server(() => {
    _ = subscribe_to_quota("ann", "tank")
    for i in 0..5 {
      expect publish("tank", "{i}".repeat(60_000)).starts_with("OK 64 ")
      expect receive("ann").count("CHANGE") == 64
    }
  })
}

test "a line that isn't a command closes the connection, and the lines after it aren't run" {
  with_server(() => {
    reply = write_bytes("stranger", "HELLO\nSUBSCRIBE boilers pump\n", 1s)
    expect reply.bytes() == "ERR unknown there's no such command\n"
    expect reply.is_closed()
  })
}

test "a first request that looks like HTTP is answered, and HTTP itself isn't" {
  with_server(allowance: default_allowance, () => {
    expect_reply("editor", "SUBSCRIBE gateway HTTP/2", "OK")
    expect_reply("author", "PUBLISH api HTTP/1.1\n{unplug}.", "OK 1 matched 0 undecided")
    expect headings(receive("editor")) == ["CHANGE api gateway 1"]

    reply = write_bytes("browser", "POST / HTTP/1.1\n\nWITHDRAW api\n", 1s)
    expect reply.is_closed() and reply.bytes().is_empty()
    expect_reply("editor", "CONTENTS gateway", "OK 1\napi 1")
  })
}

test "a well-formed request gets the same answer on a connection's first line as on a later one" {
  command = each("SUBSCRIBE", "PUBLISH", "FETCH", "RULE", "SIGNIN")
  name = each("api", "/", "/api?v=1", "*", "http://example.com/")
  line_end = each("\n", "\r\n")
  with_server(() => {
    for at, last in ["HTTP/1.0", "HTTP/1.1", "HTTP/2", "HTTP/2.0", "http/1.1", "RTSP/1.0", "pump"] {
      replies = ["first", "later"].map(place => {
        connection = "{place}-{at}"
        if place == "later" { expect_reply(connection, "RULES", "OK 0") }
        text = if command == "PUBLISH" { "Sent {connection}.\n.\n" } else { "" }
        send(connection, "{command} {name} {last}\n{text}".replace("\n", line_end))
      })

      // Too many wrong tokens change a refusal's detail.
      expect replies[0].words().list().first_items(2) == replies[1].words().list().first_items(2)
      expect replies[0].ends_with("\n")
    }
  })
}

test "whatever a web page has a browser send, the connection closes and nothing changes" {
  method = each("GET", "POST", "OPTIONS", "SUBSCRIBE", "PUBLISH", "WITHDRAW", "RULES", "FETCH")
  path = each("/", "/care", "/{"x".repeat(100)}", "/{"x".repeat(9_000)}")
  body = each("", "\n.\nWITHDRAW care\nPUBLISH other always\n.\n")
  earlier = each("", "Cookie: {"x".repeat(9_000)}\r\n")
  with_server(() => {
    _ = publish("tank")
    headers = "{earlier}Host: broker.example\r\nContent-Length: {body.size}\r\n"
    request = "{method} {path} HTTP/1.1\r\n{headers}\r\n{body}"
    _ = read_to_end("browser", after_sending: request, timeout: 5s)
    expect send("ann", "SUBSCRIBE all always\nCONTENTS all\n") == "OK\nOK 1\ncare 1\n"
  })
}

test "the start of TLS or STUN closes the connection, whether or not it has a line's end" {
  tls: List<u8> = [0x16, 3, 1, 2, 0, 1, 0, 1, 0xfc, 3, 3]
  stun: List<u8> = [0, 1, 0, 0, 0x21, 0x12, 0xa4, 0x42, 1, 2, 3, 4, 5, 6, 7, 8, 9, 9, 9, 9]
  request = concat([each(tls, stun), each("", "\nWITHDRAW care\n")])
  with_server(() => {
    _ = publish("tank")
    reply = write_bytes("browser", request, 1s)
    expect reply.is_closed() and reply.bytes().is_empty()
    expect send("ann", "SUBSCRIBE all always\nCONTENTS all\n") == "OK\nOK 1\ncare 1\n"
  })
}

test "a line that's too long or never finished closes the connection" {
  with_server(() => {
    expect send("long", "SUBSCRIBE boilers {"x".repeat(8192)}\n") == "BYE too_long\n"
    expect send("slow", "SUBSCRIBE boi") == ""
    wait(60s)
    expect receive("slow") == "BYE timeout\n"
  })
}

test "a shutdown tells an editor who is listening, and doesn't wait for them" {
  with_server(() => {
    expect send("ann", "SUBSCRIBE boilers heated tank\n") == "OK\n"
    since = checkpoint()
    send_sigterm()
    expect since.exit_codes() == [0]
    expect receive("ann") == "BYE stopping\n"
  })
}

test "a passage that's still being published when a shutdown begins is refused" {
  with_server(() => {
    subscribe("ann", "always")
    expect send("author", "PUBLISH care tank\n") == ""
    (_, reply) = tasks.all(
      () => send_sigterm(),
      () => {
        wait(500ms)
        send("author", "Drain it.\n.\n")
      },
    )

    expect reply == "ERR down the broker is stopping\nBYE stopping\n"
    expect receive("ann") == "BYE stopping\n"
  })
}

test "a shutdown refuses a withdrawal, a change to the rules and contents that are unfinished" {
  with_server(() => {
    add_rule("fill", "tank requires pump")
    _ = publish("tank")
    expect send("engineer", "SUBSCRIBE all always\nCONTENTS all\n") == "OK\nOK 1\ncare 1\n"
    expect send("engineer", "PUBLISH care tank\n") == ""
    request = each("WITHDRAW care", "DROP fill", "CONTENTS all")
    (_, reply) = tasks.all(
      () => send_sigterm(),
      () => {
        wait(500ms)
        send("engineer", ".\n{request}\n")
      },
    )

    expect reply == "{"ERR down the broker is stopping\n".repeat(2)}BYE stopping\n"
  })
}

test "a shutdown sends an editor the notices that were waiting" {
  with_server(() => {
    subscribe("ann", "always")
    for i in 0..5 {
      expect publish("tank", "{i}".repeat(60_000)).starts_with("OK 1 ")
    }

    (_, output) = tasks.all(
      () => send_sigterm(),
      () => {
        wait(500ms)
        read_to_end("ann")
      },
    )

    expect output.count("CHANGE") == 5 and output.ends_with("\n.\nBYE stopping\n")
  })
}

test "a shutdown waits for a passage that's on its way to the disk, and editors get it" {
  with_server(() => {
    editors = List.filled_by(200, i => "editor-{i}")
    for editor in editors { subscribe(editor, "always") }
    set_disk_fault(:slow(2s))
    expect publish("tank") == ""
    has_author_left = each(false, true)
    if has_author_left { close("author") }

    send_sigterm()
    if not has_author_left {
      expect read_to_end("author") == "OK 200 matched 0 undecided\nBYE stopping\n"
    }

    for editor in editors {
      expect read_to_end(editor)
        == "CHANGE care {editor} 1\nIF tank\nEXAMPLE tank\nDrain it.\n.\nBYE stopping\n"
    }
  })
}

test "a shutdown doesn't wait for a disk that's stuck, and still tells the editors" {
  with_server(() => {
    subscribe("ann", "always")
    set_disk_fault(:slow(30s))
    expect publish("tank") == ""
    send_sigterm()
    expect read_to_end("ann") == "BYE behind\n"
    expect read_to_end("author") == "ERR down it may have been saved\nBYE stopping\n"
  })
}

test "an editor who hangs up during CONTENTS soon has no subscriptions" {
  with_server(trouble: :busy(:listing), () => {
    subscribe("live", "pump")
    wait(10s)
    for i in 0..4 {
      expect send("gone-{i}", "SUBSCRIBE m pump\nCONTENTS m\n") == "OK\n"
      close("gone-{i}")
      wait(1s)
    }

    wait(9s)
    expect publish("pump") == "OK 1 matched 0 undecided\n"
  })
}

// Saves a passage for the editor's manuals while their request waits in the busy queue.
fn publish_behind(request: Str, manuals: Size, text: Str) {
  sign_in("editor")
  _ = send("editor", List.filled_by(manuals, i => "SUBSCRIBE m{i} always\n").join(""))
  expect send("author", "PUBLISH kept never\n.\n") == "OK 0 matched 0 undecided\n"
  set_disk_fault(:slow(15s))
  expect send("author", "PUBLISH warn pump\n{text}.\n") == ""
  wait(10s)
  expect send("editor", request) == ""
  wait(5s)
  expect receive("author") == "OK {manuals} matched 0 undecided\n"
}

test "a shutdown sends a notice that was waiting behind the editor's own publish or withdrawal" {
  with_server(trouble: :busy(:saving), () => {
    publish_behind(each("PUBLISH mine pump\n{unplug}.\n", "WITHDRAW kept\n"), 1, unplug)
    send_sigterm()
    expect read_to_end("editor")
      == "ERR down the broker is stopping\n"
        + "CHANGE warn m0 2\nIF pump\nEXAMPLE pump\n{unplug}.\nBYE stopping\n"
  })
}

test "whatever an editor asked for, BYE stopping follows the notices of all that was saved" {
  (queue, request): (turns.Queue, Str) = each(
    (:subscribing, "SUBSCRIBE other never\n"),
    (:listing, "CONTENTS m0\n"),
    (:fetching, "FETCH kept m0\n"),
    (:fetching, "FETCH kept m0\nFETCH kept m0\nRULES\n"),
    (:saving, "PUBLISH mine pump\n.\n"),
    (:saving, "WITHDRAW kept\n"),
    (:saving, "RULE fill tank requires pump\n"),
    (:publishing, "PUBLISH mine pump\n.\n"),  // This one gets as far as the slow disk.
    (:listing, "PUBLISH mine pump\nThe first half\n"),
    (:listing, "RUL"),
  )

  // The longer notices don't fit in a socket together.
  (manuals, text): (Size, Text) = each((1, ""), (3, ""), (3, "{"x".repeat(60_000)}\n"))
  with_server(trouble: :busy(queue), () => {
    publish_behind(request, manuals, text)
    signalled = Clock.monotonic()
    (took, output) = tasks.all(
      () => {
        send_sigterm()
        Clock.monotonic() - signalled
      },
      () => read_to_end("editor"),
    )

    expect took < 4s
    for i in 0..manuals {
      expect output.count("CHANGE warn m{i} 2\nIF pump\nEXAMPLE pump\n{text}.\n") == 1
    }

    set_disk_fault(:ok)
    start([])
    has_missed = send("later", "SUBSCRIBE all always\nCONTENTS all\n") != "OK\nOK 1\nwarn 2\n"
    expect output.ends_with(if has_missed { "\nBYE behind\n" } else { "\nBYE stopping\n" })
  })
}

test "an editor who has missed a notice isn't told that the broker is just stopping" {
  with_server(() => {
    fall_behind("ann")
    (_, output) = tasks.all(() => send_sigterm(), () => read_to_end("ann"))
    expect output.count("CHANGE") == 3 * 64 and output.ends_with("\n.\nBYE behind\n")
  })
}

test "a shutdown sends all of the last change's notices to editors who were only listening" {
  with_server(() => {
    editors: List<Text> = ["ann", "bob"]
    for editor in editors {
      _ = send(editor, "SUBSCRIBE one pump\nSUBSCRIBE other fan\n")
    }

    set_disk_fault(:slow(2s))
    expect publish("tank", "x".repeat(each(1, 60_000))) == ""

    // Bob's request ends during the shutdown.
    expect send("bob", "RUL") == ""
    (_, from_ann, from_bob) = simulate(
      only: [],
      () => tasks.all(
        () => send_sigterm(),
        () => read_to_end("ann"),
        () => read_to_end("bob", after_sending: "ES\n"),
      ),
    )

    for output in [from_ann, from_bob] {
      expect output.count("CHANGE") == 2 and output.ends_with("\nBYE stopping\n")
    }
  })
}

test "whenever a shutdown begins, editors get just the notices that authors were told of" {
  with_server(() => {
    editors: List<Text> = ["ann", "bob"]
    for editor in editors { subscribe(editor, "always") }

    // The longer text doesn't fit in a socket, so the broker has to wait for Bob to read.
    size = each(1, 60_000)
    requests = List.filled_by(4, i => "PUBLISH care tank\n{"{i}".repeat(size)}\n.\n")
    delay = each(0s, 50ms)
    (replies, outputs, _) = simulate(
      only: [],
      () => tasks.all(
        () => tasks.map_index(2, i => send("author-{i}", requests[i] + requests[i + 2])),
        () => tasks.map(editors, editor => {
          if editor == "bob" { wait(1s) }
          read_to_end(editor)
        }),
        () => {
          wait(delay)
          send_sigterm()
        },
      ),
    )

    confirmed = replies.sum(reply => reply.count("OK "))
    expect replies.sum(reply => reply.count("OK 2 matched")) == confirmed
    for output in outputs {
      expect output.count("CHANGE") == confirmed and output.ends_with("BYE stopping\n")
    }
  })
}

// ## The whole broker against a model

type Stop = killed | unpowered | terminated

type Event =
  | request(Person, Request)
  | withdraw(Label)
  | export(Label, is_reworded: Bool)
  | catch_up(Person, Label)
  | hang_up(Person)
  | restart(Stop)

// A passage follows each event, to show what that event changed.
data Round { event: Event, name: Label, passage: model.Passage }
type Rounds = List<Round> where it.size <= 24

fn line_for(request: Request) -> Text {
  match request {
    :sign_in => "SIGNIN {token}\n"
    :put_rule(name, rule) => "RULE {name.name} {rule.text()}\n"
    :drop_rule(name) => "DROP {name.name}\n"
    :subscribe(name, covers) => "SUBSCRIBE {name.name} {covers.text()}\n"
    :unsubscribe(name) => "UNSUBSCRIBE {name.name}\n"
  }
}

fn ask_both(edit plain: Model, person: Person, request: Request) {
  output = send(person.name, line_for(request))
  answer = plain.answer(person, request)
  due = plain.take_rechecks()
  own_notices =
    due.filter(notice => notice.editor == person).map(notice => notice.texts[0]).join("")
  expect output.starts_with(own_notices)

  reply = output[own_notices.size..]
  expect reply.count("\n") == 1
  expect reply.words().list().first_items(2).join(" ") == answer
  expect_notices(due.filter(notice => notice.editor != person))
}

fn catch_up_with_both(edit plain: Model, person: Person, manual: Label) {
  contents = send(person.name, "CONTENTS {manual.name}\n")
  if plain.contents(person, manual) is some(expected) {
    expect contents == expected
  } else {
    expect contents.starts_with("ERR missing ")
  }

  for passage in Label.all {
    fetched = send(person.name, "FETCH {passage.name} {manual.name}\n")
    replies = plain.fetch(person, passage, manual)
    expect if replies.is_empty() {
      fetched.starts_with("ERR missing ")
    } else {
      replies.has(fetched)
    }
  }
}

// Eve signs in and subscribes whenever she connects, so that there's always something to compare.
fn connect(edit plain: Model, person: Person) {
  expect receive(person.name) == ""
  if person is :eve {
    ask_both(edit plain, person, :sign_in)
    ask_both(edit plain, person, :subscribe(:first, :always))
  }
}

fn reconnect(edit plain: Model, person: Person) {
  close(person.name)
  plain.disconnect(person)
  connect(edit plain, person)
}

// Each person has been sent just these notices, in this order.
fn expect_notices(due: [Due]) {
  for person in Person.all {
    var output = receive(person.name)
    for notice in due.filter(notice => notice.editor == person) {
      sent = notice.texts.first_where(text => output.starts_with(text)) else notice.texts[0]
      expect output.starts_with(sent)
      output = output[sent.size..]
    }

    expect output == ""
  }
}

fn publish_to_both(edit plain: Model, name: Label, passage: model.Passage) {
  is_repeat = plain.is_repeat(name, passage)
  due = plain.revise(name, passage)
  matched = due.count(notice => notice.texts[0].starts_with("CHANGE"))
  expect send("author", "PUBLISH {name.name} {passage.condition.text()}\n{passage.draft.text}.\n")
    == if is_repeat { "OK unchanged\n" } else { "OK {matched} matched 0 undecided\n" }
  expect_notices(due)
}

// Publishes a kept passage again, as an authoring tool does.
fn export_to_both(edit plain: Model, name: Label, is_reworded: Bool) {
  var passage = plain.kept(name) else return
  if is_reworded {
    passage.condition = ShortSample.of(:both(:always, passage.condition)) else passage.condition
  }

  publish_to_both(edit plain, name, passage)
}

fn withdraw_from_both(edit plain: Model, name: Label) {
  expect send("author", "WITHDRAW {name.name}\n")
    .starts_with(if plain.kept(name) is none { "ERR missing " } else { "OK\n" })
  expect_notices(plain.revise(name, none))
}

fn expect_to_agree(rounds: [Round]) {
  with_server(allowance: default_allowance, () => {
    var plain = Model()
    expect send("author", "RULES\n") == plain.listing()
    for person in Person.all { connect(edit plain, person) }
    for round in rounds {
      match round.event {
        :request(person, request) => ask_both(edit plain, person, request)
        :withdraw(name) => withdraw_from_both(edit plain, name)
        :export(name, is_reworded) => export_to_both(edit plain, name, is_reworded)
        :catch_up(person, manual) => catch_up_with_both(edit plain, person, manual)
        :hang_up(person) => reconnect(edit plain, person)
        :restart(stop) => {
          match stop {
            :killed => kill()
            :unpowered => power_loss()
            :terminated => send_sigterm()
          }

          start([])
          close("author")
          for person in Person.all { reconnect(edit plain, person) }
        }
      }

      expect send("author", "RULES\n") == plain.listing()
      publish_to_both(edit plain, round.name, round.passage)
    }
  })
}

test "the broker agrees with a plain model" (rounds: Rounds) { expect_to_agree(rounds) }

fn draw_event(edit rng: random.Rng) -> Event {
  person = Person.all[rng.below(Person.all.size)]
  name = Label.all[rng.below(Label.all.size)]
  match rng.below(44) {
    0 => :restart(Stop.all[rng.below(Stop.all.size)])
    1 => :hang_up(person)
    2..=4 => :request(person, :sign_in)
    5..=12 => :request(person, :put_rule(name, samples.draw(edit rng, 2)))
    13..=16 => :request(person, :drop_rule(name))
    17..=19 => :request(person, :unsubscribe(name))
    20..=22 => :withdraw(name)
    23..=29 => :catch_up(person, name)
    30..=33 => :export(name, rng.below(2) == 0)
    else => :request(person, :subscribe(name, samples.draw(edit rng, 2)))
  }
}

// Generated rounds restart so often that few subscriptions build up. These seldom do.
test "the broker agrees with a plain model over a long, busy run" (seed: u32) {
  var rng = random.new(seed)
  expect_to_agree(List.filled_by(100, _ => Round {
    event: draw_event(edit rng),
    name: Label.all[rng.below(Label.all.size)],
    passage: model.Passage {
      condition: samples.draw(edit rng, 2),
      draft: Draft.all[rng.below(Draft.all.size)],
    },
  }))
}
