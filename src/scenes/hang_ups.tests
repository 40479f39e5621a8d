// Clients who close their connection during a request. A scene can't close just the sending side,
// so test/hang_ups.py does that.
import server/scenarios { close, wait }
import ../main { with_server }
import ./client { publish, send, subscribe }

with scenarios

test "an editor who hangs up during CONTENTS soon has no subscriptions" {
  with_server(trouble: :busy(:listing), () => {
    subscribe("live", "pump")
    wait(10s)
    for i in 0..4 {
      expect send("gone-{i}", "SUBSCRIBE m pump\nCONTENTS m\n") == "OK\n"
      close("gone-{i}")
      wait(1s)
    }

    wait(9s)
    expect publish("pump") == "OK 1 matched 0 undecided\n"
  })
}
