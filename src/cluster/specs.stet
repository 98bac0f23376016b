// The words in which the claims on Cluster's methods say what each step does. None of this runs.
part of cluster

// ---- Beats and deliveries

pub spec fn Cluster.waits_end_by(self, time: Time) -> Bool {
  @witness.protected_until <= time and every id: ControllerId {
    if @controller(id).role is :watching(watch) { watch.asks_from <= time }
  }
}

pub spec fn Cluster.can_pass(self, from: Node, to: Node) -> Bool {
  @is_running(to) and not @network.is_cut(from, to)
}

pub spec fn Cluster.are_in_touch(self, a: Node, b: Node) -> Bool {
  @can_pass(a, b) and @can_pass(b, a)
}

pub spec fn Cluster.is_owed(self, message: Message, now: Time) -> Bool {
  any id: ControllerId {
    @is_running(:controller(id)) and @controller(id).owes(message, now)
  }
}

// The message's recipient has done its part. `deliver` says what a sign of life does to its wait.
pub spec fn Cluster.has_acted_on(self, before: Cluster, message: Message, now: Time) -> Bool {
  match message {
    :request(from, wanted) => {
      is_due = wanted > before.witness.term.epoch and now >= before.witness.protected_until
      if is_due {
        @witness.term == Term { epoch: wanted, holder: from }
          and @witness.record == before.witness.record
          and @witness.protected_until == now + silence_limit
      } else {
        @witness == before.witness
      }
    }
    :renewal(_, stamp, proposed) => @witness.term == before.witness.term
      and @witness.record == before.witness.record_after(stamp.epoch, proposed)
      and (before.witness.is_sign_of_life(stamp)
        or @witness.has_changed_only_record(before.witness))
    :confirmation(to, _, record) =>
      @controller(to).has_noted_confirmation(before.controller(to), record)
    :vote(to, epoch, record) => if to != before.controller(to.id).unit() {
      @controller(to.id).has_learned(before.controller(to.id), epoch)
    } else if epoch > before.controller(to.id).epoch {
      @controller(to.id).latest_stamp() == Stamp { epoch, beat: 0 }
        and @controller(to.id).steered_target() == record
    } else {
      @controller(to.id) == before.controller(to.id)
    }
    :denial(to, newest) => @controller(to).has_learned(before.controller(to), newest)
    :heartbeat(from, stamp) =>
      @controller(from.partner()).has_learned(before.controller(from.partner()), stamp.epoch)
    :order(order) => if order.stamp.is_after(before.valve(order.to).newest) {
      @valve(order.to).newest == order.stamp and @valve(order.to).position == order.position
    } else {
      @valve(order.to) == before.valve(order.to)
    }
    :receipt(_, to, newest) => @controller(to).has_noted_receipt(before.controller(to), newest)
  }
}

// The reply that's owed for a message that has just been acted on.
pub spec fn Cluster.reply_to(self, message: Message) -> [Message] {
  Term { epoch, holder } = @witness.term
  match message {
    :request(from, _) => if holder == from {
      [:vote(from, epoch, @witness.record)]
    } else {
      [:denial(from.id, epoch)]
    }
    :renewal(from, stamp, _) if stamp.epoch < epoch and holder?.id != from => [:denial(from, epoch)]
    :renewal(from, stamp, some(_)) if stamp.epoch == epoch => [
      :confirmation(from, epoch, @witness.record),
    ]
    :order(order) => [:receipt(order.to, order.from, @valve(order.to).newest)]
    else => []
  }
}

// ---- Crashes, restarts and swaps

// The node has kept what's on its disk and forgotten the rest. A controller or the witness begins a
// full wait, and a valve is shut.
pub spec fn Cluster.has_only_its_disk(self, before: Cluster, node: Node, now: Time) -> Bool {
  match node {
    :controller(id) => @controller(id).epoch == before.controller(id).epoch
      and @controller(id).saved_target == before.controller(id).saved_target
      and @controller(id).role == :watching(Watch { asks_from: now + silence_limit })
    :witness => @witness.term == before.witness.term
      and @witness.record == before.witness.record
      and @witness.last_renewal == Stamp {}
      and @witness.protected_until == now + silence_limit
    :valve(id) => @valve(id).newest == before.valve(id).newest and @valve(id).position == :shut
  }
}

// Another unit is running under the name. Its disk is blank, and it has begun a full wait.
pub spec fn Cluster.has_new_spare(self, before: Cluster, id: ControllerId, now: Time) -> Bool {
  spare = @controller(id)
  @is_running(:controller(id))
    and spare.number > before.controller(id).number
    and spare.epoch == 0
    and spare.saved_target == starting_target
    and spare.role == :watching(Watch { asks_from: now + silence_limit })
}

// ---- What a step leaves alone

pub spec fn Cluster.has_left_alone(self, before: Cluster, node: Node) -> Bool {
  @is_running(node) == before.is_running(node) and match node {
    :controller(id) => @controller(id) == before.controller(id)
    :witness => @witness == before.witness
    :valve(id) => @valve(id) == before.valve(id)
  }
}

pub spec fn Cluster.has_changed_only(self, before: Cluster, node: Node) -> Bool {
  every other: Node { other == node or @has_left_alone(before, other) }
}
