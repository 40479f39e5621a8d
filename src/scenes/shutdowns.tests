// What editors and authors get when the broker is told to stop.
import tasks
import server/scenarios { checkpoint, close, send_sigterm, set_disk_fault, start, wait }
import ../main { with_server }
import ../turns
import ./client {
  add_rule, fall_behind, publish, read_to_end, receive, send, sign_in, subscribe, unplug,
}

with scenarios

// Saves a passage for the editor's manuals while their request waits in the busy queue.
fn publish_behind(request: Str, manuals: Size, text: Str) {
  sign_in("editor")
  _ = send("editor", List.filled_by(manuals, i => "SUBSCRIBE m{i} always\n").join(""))
  expect send("author", "PUBLISH kept never\n.\n") == "OK 0 matched 0 undecided\n"
  set_disk_fault(:slow(15s))
  expect send("author", "PUBLISH warn pump\n{text}.\n") == ""
  wait(10s)
  expect send("editor", request) == ""
  wait(5s)
  expect receive("author") == "OK {manuals} matched 0 undecided\n"
}

test "a shutdown tells an editor who is listening, and doesn't wait for them" {
  with_server(() => {
    expect send("ann", "SUBSCRIBE boilers heated tank\n") == "OK\n"
    since = checkpoint()
    send_sigterm()
    expect since.exit_codes() == [0]
    expect receive("ann") == "BYE stopping\n"
  })
}

test "a shutdown refuses a withdrawal, a change to the rules and contents that are unfinished" {
  with_server(() => {
    add_rule("fill", "tank requires pump")
    _ = publish("tank")
    expect send("engineer", "SUBSCRIBE all always\nCONTENTS all\n") == "OK\nOK 1\ncare 1\n"
    expect send("engineer", "PUBLISH care tank\n") == ""
    request = each("WITHDRAW care", "DROP fill", "CONTENTS all")
    (_, reply) = tasks.all(
      () => send_sigterm(),
      () => {
        wait(500ms)
        send("engineer", ".\n{request}\n")
      },
    )

    expect reply == "{"ERR down the broker is stopping\n".repeat(2)}BYE stopping\n"
  })
}

test "a shutdown sends an editor the notices that were waiting" {
  with_server(() => {
    subscribe("ann", "always")
    for i in 0..5 {
      expect publish("tank", "{i}".repeat(60_000)).starts_with("OK 1 ")
    }

    (_, output) = tasks.all(
      () => send_sigterm(),
      () => {
        wait(500ms)
        read_to_end("ann")
      },
    )

    expect output.count("CHANGE") == 5 and output.ends_with("\n.\nBYE stopping\n")
  })
}

test "a shutdown waits for a passage that's on its way to the disk, and editors get it" {
  with_server(() => {
    editors = List.filled_by(200, i => "editor-{i}")
    for editor in editors { subscribe(editor, "always") }
    set_disk_fault(:slow(2s))
    expect publish("tank") == ""
    has_author_left = each(false, true)
    if has_author_left { close("author") }

    send_sigterm()
    if not has_author_left {
      expect read_to_end("author") == "OK 200 matched 0 undecided\nBYE stopping\n"
    }

    for editor in editors {
      expect read_to_end(editor)
        == "CHANGE care {editor} 1\nIF tank\nEXAMPLE tank\nDrain it.\n.\nBYE stopping\n"
    }
  })
}

test "a shutdown doesn't wait for a disk that's stuck, and still tells the editors" {
  with_server(() => {
    subscribe("ann", "always")
    set_disk_fault(:slow(30s))
    expect publish("tank") == ""
    send_sigterm()
    expect read_to_end("ann") == "BYE behind\n"
    expect read_to_end("author") == "ERR down it may have been saved\nBYE stopping\n"
  })
}

test "a shutdown sends a notice that was waiting behind the editor's own publish or withdrawal" {
  with_server(trouble: :busy(:saving), () => {
    publish_behind(each("PUBLISH mine pump\n{unplug}.\n", "WITHDRAW kept\n"), 1, unplug)
    send_sigterm()
    expect read_to_end("editor")
      == "ERR down the broker is stopping\n"
        + "CHANGE warn m0 2\nIF pump\nEXAMPLE pump\n{unplug}.\nBYE stopping\n"
  })
}

test "a shutdown sends all of the last change's notices to editors who were only listening" {
  with_server(() => {
    editors: List<Text> = ["ann", "bob"]
    for editor in editors {
      _ = send(editor, "SUBSCRIBE one pump\nSUBSCRIBE other fan\n")
    }

    set_disk_fault(:slow(2s))
    expect publish("tank", "x".repeat(each(1, 60_000))) == ""

    // Bob's request ends during the shutdown.
    expect send("bob", "RUL") == ""
    (_, from_ann, from_bob) = simulate(
      only: [],
      () => tasks.all(
        () => send_sigterm(),
        () => read_to_end("ann"),
        () => read_to_end("bob", after_sending: "ES\n"),
      ),
    )

    for output in [from_ann, from_bob] {
      expect output.count("CHANGE") == 2 and output.ends_with("\nBYE stopping\n")
    }
  })
}

test "a passage that's still being published when a shutdown begins is refused" {
  with_server(() => {
    subscribe("ann", "always")
    expect send("author", "PUBLISH care tank\n") == ""
    (_, reply) = tasks.all(
      () => send_sigterm(),
      () => {
        wait(500ms)
        send("author", "Drain it.\n.\n")
      },
    )

    expect reply == "ERR down the broker is stopping\nBYE stopping\n"
    expect receive("ann") == "BYE stopping\n"
  })
}

test "whatever an editor asked for, BYE stopping follows the notices of all that was saved" {
  (queue, request): (turns.Queue, Str) = each(
    (:subscribing, "SUBSCRIBE other never\n"),
    (:listing, "CONTENTS m0\n"),
    (:fetching, "FETCH kept m0\n"),
    (:fetching, "FETCH kept m0\nFETCH kept m0\nRULES\n"),
    (:saving, "PUBLISH mine pump\n.\n"),
    (:saving, "WITHDRAW kept\n"),
    (:saving, "RULE fill tank requires pump\n"),
    (:publishing, "PUBLISH mine pump\n.\n"),  // This one gets as far as the slow disk.
    (:listing, "PUBLISH mine pump\nThe first half\n"),
    (:listing, "RUL"),
  )

  // The longer notices don't fit in a socket together.
  (manuals, text): (Size, Text) = each((1, ""), (3, ""), (3, "{"x".repeat(60_000)}\n"))
  with_server(trouble: :busy(queue), () => {
    publish_behind(request, manuals, text)
    signalled = Clock.monotonic()
    (took, output) = tasks.all(
      () => {
        send_sigterm()
        Clock.monotonic() - signalled
      },
      () => read_to_end("editor"),
    )

    expect took < 4s
    for i in 0..manuals {
      expect output.count("CHANGE warn m{i} 2\nIF pump\nEXAMPLE pump\n{text}.\n") == 1
    }

    set_disk_fault(:ok)
    start([])
    has_missed = send("later", "SUBSCRIBE all always\nCONTENTS all\n") != "OK\nOK 1\nwarn 2\n"
    expect output.ends_with(if has_missed { "\nBYE behind\n" } else { "\nBYE stopping\n" })
  })
}

test "an editor who has missed a notice isn't told that the broker is just stopping" {
  with_server(() => {
    fall_behind("ann")
    (_, output) = tasks.all(() => send_sigterm(), () => read_to_end("ann"))
    expect output.count("CHANGE") == 3 * 64 and output.ends_with("\n.\nBYE behind\n")
  })
}

test "whenever a shutdown begins, editors get just the notices that authors were told of" {
  with_server(() => {
    editors: List<Text> = ["ann", "bob"]
    for editor in editors { subscribe(editor, "always") }

    // The longer text doesn't fit in a socket, so the broker has to wait for Bob to read.
    size = each(1, 60_000)
    requests = List.filled_by(4, i => "PUBLISH care tank\n{"{i}".repeat(size)}\n.\n")
    delay = each(0s, 50ms)
    (replies, outputs, _) = simulate(
      only: [],
      () => tasks.all(
        () => tasks.map_index(2, i => send("author-{i}", requests[i] + requests[i + 2])),
        () => tasks.map(editors, editor => {
          if editor == "bob" { wait(1s) }
          read_to_end(editor)
        }),
        () => {
          wait(delay)
          send_sigterm()
        },
      ),
    )

    confirmed = replies.sum(reply => reply.count("OK "))
    expect replies.sum(reply => reply.count("OK 2 matched")) == confirmed
    for output in outputs {
      expect output.count("CHANGE") == confirmed and output.ends_with("BYE stopping\n")
    }
  })
}
