// One beat of a superseded commander, and why each delivery brings it closer to stepping down.
part of step_down

// What a beat is to achieve: the end of its command if it sends a renewal, and otherwise an answer.
data Errand { id: ControllerId, valve: ValveId, stamp: Stamp, is_renewing: Bool }

fn run_beat(
  edit cluster: Cluster,
  id: ControllerId,
  valve: ValveId,
  temperature: Celsius,
  now: Time,
) {
  proved require is_in_touch(cluster, id, valve), is_superseded(cluster, id)

  claim is_in_touch(cluster, id, valve)
  claim cluster.controller(id).epoch > (old cluster).controller(id).epoch
    or (cluster.controller(id).epoch == (old cluster).controller(id).epoch
      and is_superseded(cluster, id)
      and cluster.controller(id).is_answered()
      and not (old cluster).controller(id).is_answered())

  spec is_renewing = cluster.controller(id).is_answered()
  cluster.tick(temperature, now)
  spec errand = Errand {
    id,
    valve,
    stamp: cluster.controller(id).latest_stamp() else Stamp {},
    is_renewing,
  }

  proof errand_begins(cluster, errand, now)
  while cluster.network.next_arrival() is some(arrives) {
    invariant is_in_touch(cluster, id, valve) and is_under_way(cluster, errand)

    deliver_next(edit cluster, proof_only(errand), arrives.clamp(now, now + beat_interval))
  }
}

proof fn errand_begins(cluster: Cluster, errand: Errand, now: Time) {
  require is_superseded(cluster, errand.id),
    cluster.controller(errand.id).latest_stamp() == errand.stamp
  require every message: Message {
    if cluster.controller(errand.id).owes(message, now) { cluster.network.is_in_flight(message) }
  }

  require if errand.is_renewing and cluster.controller(errand.id).role is :commanding(command) {
    command.beat <= command.answered_beat + 1
  }

  claim is_under_way(cluster, errand)

  Errand { id, valve, stamp, .. } = errand
  :commanding(command) = cluster.controller(id).role else return
  message: Message = if errand.is_renewing {
    :renewal(id, stamp, cluster.controller(id).unconfirmed_target())
  } else {
    :order(Order { from: id, to: valve, stamp, position: command.position, target: command.target })
  }

  prove cluster.network.is_in_flight(message) and carries(message, errand)
}

fn deliver_next(edit cluster: Cluster, errand: ProofOnly<Errand>, at: Time) {
  proved require is_in_touch(cluster, errand.id, errand.valve), is_under_way(cluster, errand)

  claim is_in_touch(cluster, errand.id, errand.valve) and is_under_way(cluster, errand)

  spec before = cluster
  _ = cluster.deliver(at)

  // If the message that carried the errand has arrived, its reply takes over.
  prove if before.network.next_message() is some(next)
      and carries(next, errand)
      and not is_done(cluster, errand) {
    cluster.reply_to(next) is [reply]
      and cluster.network.is_in_flight(reply)
      and carries(reply, errand)
  }
}

// It's done, or a message is in flight that will see to it.
spec fn is_under_way(cluster: Cluster, errand: Errand) -> Bool {
  controller = cluster.controller(errand.id)
  (controller.epoch > errand.stamp.epoch
      or (is_superseded(cluster, errand.id) and controller.latest_stamp() == errand.stamp))
    and (is_done(cluster, errand) or any message: Message {
      cluster.network.is_in_flight(message) and carries(message, errand)
    })
}

spec fn is_done(cluster: Cluster, errand: Errand) -> Bool {
  controller = cluster.controller(errand.id)
  controller.epoch > errand.stamp.epoch or (not errand.is_renewing and controller.is_answered())
}

spec fn carries(message: Message, errand: Errand) -> Bool {
  Errand { id, valve, stamp, is_renewing } = errand
  match message {
    :renewal(from, sent, _) => from == id and sent == stamp
    :denial(to, newest) => to == id and newest > stamp.epoch
    :order(order) =>
      not is_renewing and order.from == id and order.to == valve and order.stamp == stamp
    :receipt(from, to, newest) =>
      not is_renewing and from == valve and to == id and not stamp.is_after(newest)
    else => false
  }
}
