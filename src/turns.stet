// Where requests wait for each other. They're served in the order that they came.
import server/slots
import ./refusal { Refusal }

pub table Queue | places: Int {
  // Each of these requests holds its own copy of the rules' clauses.
  subscribing   | 4
  publishing    | 4  // Withdrawals wait here too.
  listing       | 4
  fetching      | 4

  // A change to the rules or the passages keeps its place here until it's on disk, and its notices
  // have been queued.
  saving        | 1

  // New subscriptions pass through here, so a publish can hold them off.
  joining       | 1
}

// Waits for a place, and keeps it while `work` runs.
pub fn run<R>(queue: Queue, work: fn() -> R fails Refusal) -> R fails Refusal {
  slots.run_when_free(queue.name, () => queue.places, forever, work) else fail refusal.stopping()
}
