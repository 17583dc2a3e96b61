// A message as it reached the gateway, and the order in which such messages are taken.
import ./message { Message }

// `file` and `line` say where an inbox lists it. `received` is none if that gives it no time.
pub type Arrival {
  pub readonly file: Str,
  pub readonly line: Int,
  received: Moment?,
  pub readonly sender: Text,
  pub readonly text: Text,
  pub readonly message: Message,
}
  claim @message == message.parse(@text)

pub fn Arrival.new(
  file: Str,
  line: Int,
  received: Moment?,
  take sender: Text,
  take text: Text,
) -> Arrival {
  from file

  parsed = message.parse(text)
  Arrival { file, line, received, sender, text, message: parsed }
}

pub fn in_order_received(take arrivals: List<Arrival>) -> List<Arrival> {
  // None is dropped or repeated, and those that tie stay as they were listed.
  claim is_permutation(result, old arrivals)
  claim result.sorted(is_taken_before) and keeps_ties(result, old arrivals, is_taken_before)

  arrivals.sort_by_int(rank)
  arrivals
}

// Arrivals without a time tie, after all those with one.
fn rank(arrival: Arrival) -> Int {
  if arrival.received is some(moment) { moment.micros() } else { Int.max_value() }
}

spec fn came_before(a: Moment?, b: Moment?) -> Bool {
  moment = a else return false
  if b is some(other) { moment < other } else { true }
}

spec fn is_taken_before(a: Arrival, b: Arrival) -> Bool { came_before(a.received, b.received) }

// All that an arrival says, without where it's listed.
spec data Contents { received: Moment?, sender: Text, text: Text }

spec fn contents_of(arrival: Arrival) -> Contents {
  Contents { received: arrival.received, sender: arrival.sender, text: arrival.text }
}

// If every arrival has a different time, the same messages are taken in the same order, however
// they're listed and shared out among inboxes.
pub proof fn only_the_times_decide(arrivals: List<Arrival>, relisted: List<Arrival>) {
  require is_permutation(arrivals.map(contents_of), relisted.map(contents_of))
  require arrivals.all_distinct(arrival => arrival.received)

  claim in_order_received(arrivals).map(contents_of) == in_order_received(relisted).map(contents_of)

  (a, b) = (in_order_received(arrivals), in_order_received(relisted))

  // The times still all differ once they're sorted, so only one order of them is sorted.
  permutation_distinct(a, arrivals, arrival => arrival.received)
  permutation_sorted(
    b.map(contents_of),
    a.map(contents_of),
    (x, y) => came_before(x.received, y.received),
  )
}
