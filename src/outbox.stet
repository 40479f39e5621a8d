// The notices that are waiting to be sent to one client.
import shared_state { Queue, Visitor }
import ./notice { Notice }

pub type Outbox {
  queue: Queue<Notice> = Queue(),
  pub readonly backlog: Int = 0,  // The size of the notices.

  // What's in the queue, as a list for claims to read.
  pub readonly notices: ProofOnly<List<Notice>> = proof_only([]),
}
  claim holds_just(@queue, @notices)
  claim if @notices.is_empty() { @backlog == 0 }

spec fn holds_just(queue: Queue<Notice>, notices: [Notice]) -> Bool {
  queue.size() == notices.size and every at: Int { identical(queue.get(at), notices.get(at)) }
}

pub fn Outbox.new() -> Outbox {
  claim result.notices.is_empty()

  Outbox {}
}

pub fn Outbox.visit_tables(edit self, edit visitor: Visitor) { @queue.visit(edit visitor) }

pub fn Outbox.is_empty(self) -> Bool {
  claim result == @notices.is_empty()

  @queue.is_empty()
}

pub fn Outbox.size(self) -> Size {
  claim result == @notices.size

  @queue.size()
}

pub fn Outbox.push(edit self, notice: Notice) {
  claim identical(@notices, old @notices + [notice])
  claim @backlog == old @backlog + notice.size()

  @queue.push_back(notice)
  @backlog += notice.size()
  @notices = proof_only(@notices + [notice])
}

pub fn Outbox.take_all(edit self) -> List<Notice> {
  claim identical(result, old @notices) and @notices.is_empty()

  var taken = List<Notice>()
  while take_first(edit @queue, proof_only(@notices[taken.size..])) is some(notice) {
    taken.push(notice)
  }

  @backlog = 0
  @notices = proof_only([])
  taken
}

// The library has no claims about its Queue, so this says what taking from one does.
fn take_first(edit queue: Queue<Notice>, notices: ProofOnly<List<Notice>>) -> Notice? {
  proved require holds_just(queue, notices)
  claim identical(result, notices.first())
  claim holds_just(queue, notices[min(1, notices.size)..])

  spec before = queue
  first = queue.pop_front()
  prove every i: Int {
    if first is not none and i < Int.max_value() and i != -1 {
      identical(queue.get(i), before.get(i + 1))
    }
  }

  prove every i: Int {
    if i < 0 { before.get(i) is none }
  }

  prove before.get(Int.min_value()) is none
  prove every i: Int {
    if first is not none { identical(queue.get(i), notices[1..].get(i)) }
  } by {
    if i < Int.max_value() and i != -1 { prove identical(before.get(i + 1), notices.get(i + 1)) }
  }

  first
}
