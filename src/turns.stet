// Where requests wait for each other. They're served in the order that they came.
import server/slots
import ./refusal { Refusal }

pub table Queue | places: Int {
  saving        | 1  // A change to the rules keeps this until it's on disk.
  changes       | 1  // New subscriptions and rules pass through this, and a publish can hold them up.
}

// Waits for a place, and keeps it while `work` runs.
pub fn run<R>(queue: Queue, work: fn() -> R fails Refusal) -> R fails Refusal {
  slots.run_when_free(queue.name, () => queue.places, forever, work) else fail refusal.stopping()
}
