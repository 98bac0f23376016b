import ./protocol { Unit, starting_target }

const primary_unit = Unit { id: :primary }

// Sends votes for the epochs from 0 to 999, a second apart.
fn after_1000_votes(conditions: Conditions, seed: Int = 1) -> Network {
  var network = Network.new(conditions, random.new(seed))
  for epoch in 0..1000 {
    network.send(:vote(primary_unit, epoch, starting_target), 1s * epoch)
  }

  network
}

data Arrival { epoch: Int, latency: Duration }

fn arrivals(take network: Network) -> List<Arrival> {
  var found = List<Arrival>()
  while network.next_arrival() is some(time) {
    if network.receive() is some(:vote(_, epoch, _)) {
      found.push(Arrival { epoch, latency: time - 1s * epoch })
    }
  }

  found
}

test "a perfect network delivers each message once, within 50 ms" {
  found = arrivals(after_1000_votes(Conditions {}))
  expect found.map(arrival => arrival.epoch) == List.filled_by(1000, epoch => epoch)
  expect found.all(arrival => 1ms <= arrival.latency <= 50ms)
}

test "it loses and repeats about as many as asked, and counts them" {
  network = after_1000_votes(Conditions { loss: 20, repeat: 50 })
  traffic = network.traffic
  expect traffic.sent == 1000 and 160 <= traffic.lost <= 240 and 350 <= traffic.repeated <= 450
  expect arrivals(network).size == 1000 - traffic.lost + traffic.repeated
  expect arrivals(after_1000_votes(Conditions { loss: 100 })).is_empty()
}

test "delays reorder messages, and stay within their limit" {
  found = arrivals(after_1000_votes(Conditions { delay: 50, max_delay: 10s }))
  expect found.size == 1000 and not found.map(arrival => arrival.epoch).is_sorted()
  expect found.all(arrival => arrival.latency <= 10050ms)
  expect found.any(arrival => arrival.latency > 9s)
}

test "the seed decides each message's fate" {
  rough = Conditions { loss: 20, repeat: 20, delay: 20, max_delay: 10s }
  expect arrivals(after_1000_votes(rough, 7)) == arrivals(after_1000_votes(rough, 7))
  expect arrivals(after_1000_votes(rough, 7)) != arrivals(after_1000_votes(rough, 8))
}

fn Network.carries(edit self, message: Message) -> Bool {
  @send(message, 0s)
  @receive() == message
}

test "a cut stops one link in both directions, until it's mended" {
  var network = Network.new(Conditions {}, random.new(1))
  network.cut(:controller(:primary), :witness)
  expect not network.carries(:request(primary_unit, 1))
    and not network.carries(:vote(primary_unit, 1, starting_target))
  expect network.carries(:request(Unit { id: :standby }, 1))
  network.mend(:witness, :controller(:primary))
  expect network.carries(:request(primary_unit, 1))
    and network.carries(:vote(primary_unit, 1, starting_target))
}

// From now on nothing is lost or delayed, but what's in flight stays there. Returns when the last
// of that will arrive.
pub fn calm(edit network: Network) -> Time? {
  network.conditions = Conditions { repeat: network.conditions.repeat }
  network.in_flight.unordered().map(packet => packet.arrives).max()
}

// It has the same cuts and the same messages in flight, and has counted no more.
pub fn is_unchanged(network: Network, before: Network) -> Bool {
  network.cut_links == before.cut_links
    and network.in_flight.unordered() == before.in_flight.unordered()
    and network.traffic == before.traffic
}
