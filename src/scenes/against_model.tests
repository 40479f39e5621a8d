// Plays drawn requests on the whole broker and on a plain model, and compares every answer.
import random
import server/scenarios { close, kill, power_loss, send_sigterm, start }
import ../main { default_allowance, with_server }
import ../model { Draft, Due, Label, Model, Person, Request, ShortSample }
import ../samples
import ./client { receive, send, token }

with scenarios

type Stop = killed | unpowered | terminated

type Event =
  | request(Person, Request)
  | withdraw(Label)
  | export(Label, is_reworded: Bool)
  | catch_up(Person, Label)
  | hang_up(Person)
  | restart(Stop)

// A passage follows each event, to show what that event changed.
data Round { event: Event, name: Label, passage: model.Passage }
type Rounds = List<Round> where it.size <= 24

fn line_for(request: Request) -> Text {
  match request {
    :sign_in => "SIGNIN {token}\n"
    :put_rule(name, rule) => "RULE {name.name} {rule.text()}\n"
    :drop_rule(name) => "DROP {name.name}\n"
    :subscribe(name, covers) => "SUBSCRIBE {name.name} {covers.text()}\n"
    :unsubscribe(name) => "UNSUBSCRIBE {name.name}\n"
  }
}

fn ask_both(edit plain: Model, person: Person, request: Request) {
  output = send(person.name, line_for(request))
  answer = plain.answer(person, request)
  due = plain.take_rechecks()
  own_notices =
    due.filter(notice => notice.editor == person).map(notice => notice.texts[0]).join("")
  expect output.starts_with(own_notices)

  reply = output[own_notices.size..]
  expect reply.count("\n") == 1
  expect reply.words().list().first_items(2).join(" ") == answer
  expect_notices(due.filter(notice => notice.editor != person))
}

fn catch_up_with_both(edit plain: Model, person: Person, manual: Label) {
  contents = send(person.name, "CONTENTS {manual.name}\n")
  if plain.contents(person, manual) is some(expected) {
    expect contents == expected
  } else {
    expect contents.starts_with("ERR missing ")
  }

  for passage in Label.all {
    fetched = send(person.name, "FETCH {passage.name} {manual.name}\n")
    replies = plain.fetch(person, passage, manual)
    expect if replies.is_empty() {
      fetched.starts_with("ERR missing ")
    } else {
      replies.has(fetched)
    }
  }
}

// Eve signs in and subscribes whenever she connects, so that there's always something to compare.
fn connect(edit plain: Model, person: Person) {
  expect receive(person.name) == ""
  if person is :eve {
    ask_both(edit plain, person, :sign_in)
    ask_both(edit plain, person, :subscribe(:first, :always))
  }
}

fn reconnect(edit plain: Model, person: Person) {
  close(person.name)
  plain.disconnect(person)
  connect(edit plain, person)
}

// Each person has been sent just these notices, in this order.
fn expect_notices(due: [Due]) {
  for person in Person.all {
    var output = receive(person.name)
    for notice in due.filter(notice => notice.editor == person) {
      sent = notice.texts.first_where(text => output.starts_with(text)) else notice.texts[0]
      expect output.starts_with(sent)
      output = output[sent.size..]
    }

    expect output == ""
  }
}

fn publish_to_both(edit plain: Model, name: Label, passage: model.Passage) {
  is_repeat = plain.is_repeat(name, passage)
  due = plain.revise(name, passage)
  matched = due.count(notice => notice.texts[0].starts_with("CHANGE"))
  expect send("author", "PUBLISH {name.name} {passage.condition.text()}\n{passage.draft.text}.\n")
    == if is_repeat { "OK unchanged\n" } else { "OK {matched} matched 0 undecided\n" }
  expect_notices(due)
}

// Publishes a kept passage again, as an authoring tool does.
fn export_to_both(edit plain: Model, name: Label, is_reworded: Bool) {
  var passage = plain.kept(name) else return
  if is_reworded {
    passage.condition = ShortSample.of(:both(:always, passage.condition)) else passage.condition
  }

  publish_to_both(edit plain, name, passage)
}

fn withdraw_from_both(edit plain: Model, name: Label) {
  expect send("author", "WITHDRAW {name.name}\n")
    .starts_with(if plain.kept(name) is none { "ERR missing " } else { "OK\n" })
  expect_notices(plain.revise(name, none))
}

fn expect_to_agree(rounds: [Round]) {
  with_server(allowance: default_allowance, () => {
    var plain = Model()
    expect send("author", "RULES\n") == plain.listing()
    for person in Person.all { connect(edit plain, person) }
    for round in rounds {
      match round.event {
        :request(person, request) => ask_both(edit plain, person, request)
        :withdraw(name) => withdraw_from_both(edit plain, name)
        :export(name, is_reworded) => export_to_both(edit plain, name, is_reworded)
        :catch_up(person, manual) => catch_up_with_both(edit plain, person, manual)
        :hang_up(person) => reconnect(edit plain, person)
        :restart(stop) => {
          match stop {
            :killed => kill()
            :unpowered => power_loss()
            :terminated => send_sigterm()
          }

          start([])
          close("author")
          for person in Person.all { reconnect(edit plain, person) }
        }
      }

      expect send("author", "RULES\n") == plain.listing()
      publish_to_both(edit plain, round.name, round.passage)
    }
  })
}

fn draw_event(edit rng: random.Rng) -> Event {
  person = Person.all[rng.below(Person.all.size)]
  name = Label.all[rng.below(Label.all.size)]
  match rng.below(44) {
    0 => :restart(Stop.all[rng.below(Stop.all.size)])
    1 => :hang_up(person)
    2..=4 => :request(person, :sign_in)
    5..=12 => :request(person, :put_rule(name, samples.draw(edit rng, 2)))
    13..=16 => :request(person, :drop_rule(name))
    17..=19 => :request(person, :unsubscribe(name))
    20..=22 => :withdraw(name)
    23..=29 => :catch_up(person, name)
    30..=33 => :export(name, rng.below(2) == 0)
    else => :request(person, :subscribe(name, samples.draw(edit rng, 2)))
  }
}

test "the broker agrees with a plain model" (rounds: Rounds) { expect_to_agree(rounds) }

// Generated rounds restart so often that few subscriptions build up. These seldom do.
test "the broker agrees with a plain model over a long, busy run" (seed: u32) {
  var rng = random.new(seed)
  expect_to_agree(List.filled_by(100, _ => Round {
    event: draw_event(edit rng),
    name: Label.all[rng.below(Label.all.size)],
    passage: model.Passage {
      condition: samples.draw(edit rng, 2),
      draft: Draft.all[rng.below(Draft.all.size)],
    },
  }))
}
