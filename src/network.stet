// A simulated network. It loses, delays and repeats messages, but never makes one up.
import random
import ./protocol { Message, Node, Time }

pub type Percent = Int where 0 <= it <= 100, "must be from 0 to 100"

// How long a message takes if it isn't delayed.
const min_latency = 1ms
const max_latency = 50ms

pub data Conditions {
  loss: Percent = 0,
  repeat: Percent = 0,
  delay: Percent = 0,
  max_delay: Duration = 0s,  // the most that a delay adds to the usual latency
} where max_delay >= 0s

// How many messages met each fate. `lost` includes those that ran into a cut link.
pub data Traffic { sent: Size = 0, lost: Size = 0, delayed: Size = 0, repeated: Size = 0 }

data Packet { arrives: Time, message: Message }

fn arrives_before(a: Packet, b: Packet) -> Bool { a.arrives < b.arrives }

pub type Network {
  conditions: Conditions,
  pub readonly traffic: Traffic = Traffic {},
  // Every message that was ever sent. Only the proofs keep this.
  pub readonly history: ProofOnly<List<Message>> = proof_only([]),
  in_flight: Heap<Packet> = Heap(),
  cut_links: Set<(Node, Node)> = Set(),  // Each is here in both directions.
  rng: random.Rng,
}
  claim every packet in @in_flight.items() { @history.has(packet.message) }
  claim every pub method { @conditions == old @conditions }
  claim every pub method except [cut, mend] { identical(@cut_links, old @cut_links) }

pub spec fn Network.is_lossless(self) -> Bool { @conditions.loss == 0 }
pub spec fn Network.is_cut(self, from: Node, to: Node) -> Bool { @cut_links.has((from, to)) }

pub spec fn Network.is_in_flight(self, message: Message) -> Bool {
  any packet in @in_flight.items() { packet.message == message }
}

pub spec fn Network.is_quiet(self) -> Bool { @in_flight.size == 0 }
pub spec fn Network.next_message(self) -> Message? { @in_flight.items().first()?.message }

pub fn Network.new(conditions: Conditions, take rng: random.Rng) -> Network {
  claim result.history.is_empty()

  Network { conditions, rng }
}

pub spec fn Network.sent_since(self, before: Network) -> [Message] {
  @history[min(before.history.size, @history.size)..]
}

pub fn Network.send(edit self, message: Message, now: Time) {
  claim @history == old @history + [message]
  claim @has_launched(old self, [message])

  @history = proof_only(@history + [message])
  @traffic.sent += 1
  if @happens(@conditions.loss) {
    @traffic.lost += 1
    return
  }

  @launch(message, now)
  if @happens(@conditions.repeat) {
    @traffic.repeated += 1
    @launch(message, now)
  }
}

pub fn Network.send_all(edit self, messages: [Message], now: Time) {
  claim @history == old @history + messages
  claim @has_launched(old self, messages)

  for message in messages { @send(message, now) }
}

// These messages have joined those in flight, unless the network loses some. No others have.
pub spec fn Network.has_launched(self, before: Network, messages: [Message]) -> Bool {
  every message: Message {
    if before.is_in_flight(message) {
      @is_in_flight(message)
    } else if messages.has(message) {
      @is_in_flight(message) or not @is_lossless()
    } else {
      not @is_in_flight(message)
    }
  }
}

// The same for all that was sent since, except that the next message to arrive may have left.
pub spec fn Network.has_passed_on(self, before: Network) -> Bool {
  every message: Message {
    is_new = @sent_since(before).has(message)
    if @is_in_flight(message) {
      is_new or before.is_in_flight(message)
    } else {
      not (is_new and @is_lossless())
        and (not before.is_in_flight(message) or before.next_message() == message)
    }
  }
}

fn Network.happens(edit self, chance: Percent) -> Bool { @rng.below(100) < chance }

fn Network.launch(edit self, message: Message, now: Time) {
  proved require @history.has(message)

  claim every other: Message {
    @is_in_flight(other) == (other == message or (old self).is_in_flight(other))
  }

  var arrives = now + 1ms * @rng.between(min_latency.ms(), max_latency.ms())
  if @happens(@conditions.delay) {
    @traffic.delayed += 1
    arrives += 1ms * @rng.between(0, @conditions.max_delay.ms())
  }

  @in_flight.push(Packet { arrives, message }, arrives_before)
}

pub fn Network.next_arrival(self) -> Time? { @in_flight.peek()?.arrives }

// Takes the message that arrives next. Returns none if there isn't one, or if its link is cut.
pub fn Network.receive(edit self) -> Message? {
  claim @history == old @history
  claim if result is some(message) { @history.has(message) }
  claim if (old self).next_message() is some(next) and not @is_cut(next.route().0, next.route().1) {
    result == next
  } else {
    result is none
  }

  // The others stay in flight. So may a second copy of this one.
  claim every message: Message {
    if @is_in_flight(message) {
      (old self).is_in_flight(message)
    } else {
      not (old self).is_in_flight(message) or (old self).next_message() == message
    }
  }

  packet = try @in_flight.pop(arrives_before)
  if @cut_links.has(packet.message.route()) {
    @traffic.lost += 1
    return none
  }

  packet.message
}

pub fn Network.cut(edit self, a: Node, b: Node) {
  claim @history == old @history and @is_cut(a, b) and @is_cut(b, a)
  claim @has_changed_only_link(old self, a, b)

  @cut_links.extend([(a, b), (b, a)])
}

pub fn Network.mend(edit self, a: Node, b: Node) {
  claim @history == old @history and not @is_cut(a, b) and not @is_cut(b, a)
  claim @has_changed_only_link(old self, a, b)

  @cut_links.swap_remove((a, b))
  @cut_links.swap_remove((b, a))
}

pub spec fn Network.has_changed_only_link(self, before: Network, a: Node, b: Node) -> Bool {
  identical(@in_flight, before.in_flight) and every from: Node {
    every to: Node {
      (from, to) == (a, b) or (from, to) == (b, a) or @is_cut(from, to) == before.is_cut(from, to)
    }
  }
}
