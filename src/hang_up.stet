// Notices that a client has closed its connection while a request is being carried out. That looks
// just like closing only the sending side, so the client has a little longer to get its answer.
import net
import tasks
import ./refusal { Refusal }

const patience = 5s

// Keep one for a whole session, so that a later request doesn't start the time again.
pub type Watch { deadline: MonotonicTime? = none }

pub fn Watch.new() -> Watch { Watch {} }

fn Watch.is_overdue(self) -> Bool { @deadline is some(time) and Clock.monotonic() >= time }

// Carries out a request. If it `can_be_dropped`, it's refused once the client's time is up.
pub fn Watch.run<R>(
  edit self,
  socket: net.Conn,
  can_be_dropped: Bool,
  work: fn() -> R fails Refusal,
) -> R fails Refusal {
  if can_be_dropped and @is_overdue() { fail refusal.hung_up() }

  // The work is canceled as soon as this closure returns, and the closure as soon as the work does.
  tasks.cancel_when_with(edit self, work, watch => {
    watch.wait_until_overdue(socket)

    // Other work is left to finish. It's watched only so that the time counts from the close.
    if not can_be_dropped { _ = tasks.sleep(forever) }
  }) catch failure {
    fail if can_be_dropped and @is_overdue() { refusal.hung_up() } else { failure }
  }
}

fn Watch.wait_until_overdue(edit self, socket: net.Conn) {
  if @deadline is none and Net.wait_for_close(socket) is :closed | :malformed {
    @deadline = Clock.monotonic() + patience
  }

  if @deadline is some(time) { _ = tasks.sleep(time - Clock.monotonic()) }
}
