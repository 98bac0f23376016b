// One beat of a takeover, and why each delivery keeps it on course.
part of takeover

// ---- From beat to beat

// A commander that steps down during a beat asks for an epoch within this time of the beat's start.
const step_down_wait = beat_interval + silence_limit

// Counting from 0, the survivor has heard of the newest epoch by the end of this beat. At the
// slowest, a valve refuses it on beat 0, and after its wait the witness denies its first request.
const catch_up_beat = step_down_wait / beat_interval

// It gets the vote on the next. So does one that's obeyed on beat 0 and denied a renewal on beat 1,
// since that starts its wait a beat later, but already knows the newest epoch.
const vote_beat = catch_up_beat + 1

// It's in command of the newest epoch.
spec fn has_the_say(cluster: Cluster, id: ControllerId) -> Bool {
  cluster.controller(id).is_in_command() and is_up_to_date(cluster, id)
}

// As this beat begins, it's still in time to get the vote by `vote_beat`.
spec fn is_on_course(cluster: Cluster, id: ControllerId, start: Time, beat: Int) -> Bool {
  if beat == 0 { return cluster.waits_end_by(start + silence_limit) }
  if cluster.controller(id).is_in_command() {
    beat == 1
      and cluster.controller(id).is_answered()
      and cluster.waits_end_by(start + silence_limit)
  } else if is_up_to_date(cluster, id) {
    beat <= vote_beat and cluster.waits_end_by(start + beat_interval * vote_beat)
  } else {
    beat <= catch_up_beat and cluster.waits_end_by(start + beat_interval * catch_up_beat)
  }
}

spec fn is_up_to_date(cluster: Cluster, id: ControllerId) -> Bool {
  cluster.controller(id).epoch == cluster.witness.term.epoch
}

// Runs one beat, and delivers its messages and their replies.
fn run_beat(edit cluster: Cluster, id: ControllerId, temperature: Celsius, now: Time) {
  proved require is_sole_survivor(cluster, id), cluster.network.is_quiet()

  claim is_sole_survivor(cluster, id) and cluster.network.is_quiet()
  claim cluster.controller(id.partner()) == (old cluster).controller(id.partner())

  // One that has the say keeps it.
  claim if has_the_say(old cluster, id) {
    has_the_say(cluster, id)
      and is_obeyed(cluster, id, temperature, (old cluster).controller(id).steered_target())
  }

  // A superseded commander steps down, unless it must first get a valve's answer.
  claim if (old cluster).controller(id).is_in_command() and not has_the_say(old cluster, id) {
    cluster.witness == (old cluster).witness
      and if (old cluster).controller(id).is_answered() {
        has_stepped_down(cluster, id, now + step_down_wait) and is_up_to_date(cluster, id)
      } else {
        has_stepped_down(cluster, id, now + step_down_wait)
          or (cluster.controller(id).is_answered() and not is_up_to_date(cluster, id))
      }
  }

  // One that's waiting gets the say, or goes on waiting. Once it's due, it at least catches up.
  claim if not (old cluster).controller(id).is_in_command() and not has_the_say(cluster, id) {
    cluster.witness == (old cluster).witness
      and cluster.controller(id).role == (old cluster).controller(id).role
      and cluster.controller(id).epoch >= (old cluster).controller(id).epoch
      and if is_due(old cluster, id, now) {
        is_up_to_date(cluster, id) and not is_up_to_date(old cluster, id)
      }
  }

  spec before = cluster
  cluster.tick(temperature, now)
  proof beat_begins(before, cluster, id, temperature, now)
  while cluster.network.next_arrival() is some(arrives) {
    invariant is_sole_survivor(cluster, id)  // No delivery cuts a link or stops a node.
    invariant is_under_way(cluster, before, id, temperature, now)

    spec previous = cluster
    at = arrives.clamp(now, now + beat_interval)
    deliver_next(edit cluster, id, at)
    proof beat_goes_on(before, previous, cluster, id, temperature, now, at)
  }
}

// This is a function of its own so that the proof of one delivery stays small.
fn deliver_next(edit cluster: Cluster, id: ControllerId, at: Time) {
  proved require is_sole_survivor(cluster, id), not cluster.network.is_quiet()

  claim is_delivery(old cluster, cluster, id, at)

  _ = cluster.deliver(at)
}

spec fn has_stepped_down(cluster: Cluster, id: ControllerId, asks_by: Time) -> Bool {
  cluster.controller(id).role is :watching(watch) and watch.asks_from <= asks_by
}

// Its own wait is over, and so is the witness's.
spec fn is_due(cluster: Cluster, id: ControllerId, now: Time) -> Bool {
  cluster.controller(id).role is :watching(watch)
    and now >= watch.asks_from
    and now >= cluster.witness.protected_until
}

// ---- Within a beat

// `before` is the cluster as the beat found it.
spec fn is_under_way(
  cluster: Cluster,
  before: Cluster,
  id: ControllerId,
  temperature: Celsius,
  now: Time,
) -> Bool {
  if has_the_say(before, id) {
    is_being_obeyed(cluster, before, id, temperature)
  } else if before.controller(id).is_in_command() {
    is_stepping_down(cluster, before, id, now)
  } else {
    is_seeking_vote(cluster, before, id, now)
  }
}

// What `deliver` claims, as far as it bears on the survivor.
spec fn is_delivery(before: Cluster, after: Cluster, id: ControllerId, at: Time) -> Bool {
  next = before.network.next_message() else return false
  (from, to) = next.route()
  arrives = before.can_pass(from, to)
  reply = if arrives { after.reply_to(next) } else { [] }
  is_sole_survivor(after, id)
    and before.network.is_in_flight(next)
    and after.controller(id).unit() == before.controller(id).unit()
    and after.controller(id.partner()) == before.controller(id.partner())
    and (every node: Node {
      (arrives and node == to) or after.has_left_alone(before, node)
    })
    and (not arrives or after.has_acted_on(before, next, at))
    and (next is :heartbeat(_, _) or after.controller(id).keeps_wait(before.controller(id)))
    and (not before.controller(id).is_in_command()
      or after.controller(id).is_in_command()
      or has_stepped_down(after, id, at + silence_limit))
    and every message: Message {
      if after.network.is_in_flight(message) {
        before.network.is_in_flight(message) or reply == [message]
      } else {
        (not before.network.is_in_flight(message) or message == next) and reply != [message]
      }
    }
}

proof fn beat_begins(
  before: Cluster,
  cluster: Cluster,
  id: ControllerId,
  temperature: Celsius,
  now: Time,
) {
  require cluster.witness == before.witness
  require cluster.controller(id).unit() == before.controller(id).unit()
  require cluster.controller(id).has_ticked(before.controller(id), temperature)
  require every to: ValveId { cluster.valve(to).newest == before.valve(to).newest }
  require every message: Message {
    cluster.network.is_in_flight(message) == cluster.controller(id).owes(message, now)
  }

  // The beat would have panicked if there were no next epoch to ask for.
  require if is_due(before, id, now) { before.controller(id).epoch < Int.max_value() }

  claim is_under_way(cluster, before, id, temperature, now)

  no_valve_is_ahead_of_its_commander(before, id, :upper)  // It won't take the order for a repeat.
  no_valve_is_ahead_of_its_commander(before, id, :lower)  // Nor will this one.
  if before.controller(id).is_answered() and cluster.controller(id).latest_stamp() is some(stamp) {
    prove cluster.network.is_in_flight(
      :renewal(id, stamp, cluster.controller(id).unconfirmed_target())
    )
  }
}

proof fn beat_goes_on(
  before: Cluster,
  previous: Cluster,
  cluster: Cluster,
  id: ControllerId,
  temperature: Celsius,
  now: Time,
  at: Time,
) {
  require is_sole_survivor(previous, id),
    is_delivery(previous, cluster, id, at),
    now <= at <= now + beat_interval
  require previous.controller(id).unit() == before.controller(id).unit()
  require is_under_way(previous, before, id, temperature, now)

  claim is_under_way(cluster, before, id, temperature, now)

  if has_the_say(before, id) {
    prove is_being_obeyed(cluster, before, id, temperature)
  } else if before.controller(id).is_in_command() {
    prove is_stepping_down(cluster, before, id, now)
  } else {
    prove is_seeking_vote(cluster, before, id, now)
  }
}

// Each valve has obeyed this beat's order or is about to, and nothing in flight can spoil that.
spec fn is_being_obeyed(
  cluster: Cluster,
  before: Cluster,
  id: ControllerId,
  temperature: Celsius,
) -> Bool {
  target = before.controller(id).steered_target() else return false
  :commanding(command) = cluster.controller(id).role else return false
  stamp = Stamp { epoch: cluster.controller(id).epoch, beat: command.beat }
  position = command.position
  is_up_to_date(cluster, id)
    and thermostat.suits(position, temperature, target.setpoint)
    and (every to: ValveId {
      valve = cluster.valve(to)
      if stamp.is_after(valve.newest) {
        cluster.network.is_in_flight(:order(Order { from: id, to, stamp, position, target }))
      } else {
        valve.newest == stamp and valve.position == position
      }
    })
    and every message: Message {
      if cluster.network.is_in_flight(message) {
        match message {
          :order(order) => order == Order { from: id, to: order.to, stamp, position, target }
          :receipt(_, _, newest) => newest == stamp
          :heartbeat(from, sent) | :renewal(from, sent, _) => from == id and sent == stamp
          :confirmation(_, _, _) => true
          else => false
        }
      }
    }
}

// It has stepped down, or is as the beat left it. News of the newer epoch is on its way, or else a
// valve's answer is.
spec fn is_stepping_down(cluster: Cluster, before: Cluster, id: ControllerId, now: Time) -> Bool {
  epoch = before.controller(id).epoch
  newest = cluster.witness.term.epoch
  cluster.witness == before.witness
    and epoch < newest
    and cluster.witness.term.holder?.id != id
    and (if cluster.controller(id).is_in_command() {
      cluster.controller(id).epoch == epoch
        and (cluster.controller(id).is_answered() or will_be_answered(cluster, id))
    } else {
      has_stepped_down(cluster, id, now + step_down_wait)
    })
    and (not before.controller(id).is_answered()
      or is_up_to_date(cluster, id)
      or cluster.network.is_in_flight(:denial(id, newest))
      or any message: Message {
        cluster.network.is_in_flight(message) and message is :renewal(_, _, _)
      })
    and every message: Message {
      if cluster.network.is_in_flight(message) {
        match message {
          :order(order) => order.from == id and order.stamp.epoch == epoch
          :heartbeat(from, stamp) | :renewal(from, stamp, _) => from == id and stamp.epoch == epoch
          :receipt(_, _, _) => true
          :denial(_, told) => told == newest
          else => false
        }
      }
    }
}

// Its latest order is on its way to the upper valve, or a receipt is on its way back.
spec fn will_be_answered(cluster: Cluster, id: ControllerId) -> Bool {
  :commanding(command) = cluster.controller(id).role else return false
  stamp = Stamp { epoch: cluster.controller(id).epoch, beat: command.beat }
  order = Order { from: id, to: :upper, stamp, position: command.position, target: command.target }
  newest = cluster.valve(:upper).newest
  cluster.network.is_in_flight(:order(order))
    or (cluster.network.is_in_flight(:receipt(:upper, id, newest)) and not stamp.is_after(newest))
}

// Its request, if it made one, is on its way to the witness, or the reply is on its way back.
spec fn is_seeking_vote(cluster: Cluster, before: Cluster, id: ControllerId, now: Time) -> Bool {
  known = before.controller(id).epoch
  newest = cluster.witness.term.epoch
  unit = before.controller(id).unit()
  is_holder = cluster.witness.term.holder == unit
  is_reply_coming = cluster.controller(id).epoch < newest
    and cluster.network.is_in_flight(
      if is_holder { :vote(unit, newest, cluster.witness.record) } else { :denial(id, newest) }
    )
  is_asking = known < Int.max_value() and cluster.network.is_in_flight(:request(unit, known + 1))
  has_caught_up = known < newest and is_up_to_date(cluster, id)

  (if cluster.controller(id).is_in_command() {
    has_caught_up and is_holder
  } else {
    cluster.controller(id).role == before.controller(id).role
      and (cluster.controller(id).epoch == known or has_caught_up)
      and (cluster.witness == before.witness
        or (is_holder and newest == known + 1 and is_reply_coming))
      and (not is_due(before, id, now) or has_caught_up or is_reply_coming or is_asking)
  })
    and every message: Message {
      if cluster.network.is_in_flight(message) {
        match message {
          :request(from, wanted) => from == unit and wanted == known + 1
          :vote(to, epoch, _) => to == unit and (epoch <= known or (epoch == newest and is_holder))
          :denial(to, epoch) => to == id and (epoch <= known or (epoch == newest and not is_holder))
          else => false
        }
      }
    }
}
