// The lemmas that hold up the cluster's promises. Cluster claims each, so every step keeps it true.
part of cluster

// ---- Votes and epochs

// The witness's disk accounts for every vote, which is what keeps the next one from clashing.
spec fn Cluster.witness_accounts_for_votes(self) -> Bool {
  every message in @network.history {
    if message is :vote(to, epoch, _) {
      epoch < @witness.term.epoch or @witness.term == Term { epoch, holder: to }
    }
  }
}

// No controller or message tells of an epoch that hasn't been granted, so no valve hears of one.
// And nobody has asked for more than the next epoch, so a grant makes every earlier request stale.
spec fn Cluster.nobody_is_ahead_of_the_witness(self) -> Bool {
  newest = @witness.term.epoch
  (every controller in @controllers { controller.epoch <= newest })
    and (every message in @network.history { epoch_told(message) <= newest })
    and every message in @network.history {
      if message is :request(_, wanted) { wanted <= newest + 1 }
    }
}

// Nobody asks for an epoch under a commander's name. So a superseded commander's name never has the
// newest epoch, and the witness always tells it.
spec fn Cluster.no_commander_has_asked_again(self) -> Bool {
  (if @witness.term.holder is some(Unit { id, .. }) {
    could_have_asked(@controllers[Int(id)], @fittings[Int(id)], @witness.term.epoch)
  })
    and every message in @network.history {
      if message is :request(Unit { id, .. }, wanted) {
        could_have_asked(@controllers[Int(id)], @fittings[Int(id)], wanted)
      }
    }
}

// The controller, or an earlier unit with its name, could have asked for the epoch by now.
spec fn could_have_asked(controller: Controller, fitting: Fitting, epoch: Epoch) -> Bool {
  if controller.is_in_command() {
    epoch <= controller.epoch
  } else {
    epoch <= max(controller.epoch, fitting.epoch) + 1
  }
}

// ---- Orders and receipts

// A valve only knows beats that were sent, and a controller never uses a beat twice. So a
// commander's next order is news to every valve that hasn't seen a newer epoch.
spec fn Cluster.no_beat_is_used_twice(self) -> Bool {
  (every valve in @valves {
    valve.newest == Stamp {} or any message in @network.history {
      message is :order(order) and order.stamp == valve.newest
    }
  })
    and every message in @network.history {
      if message is :order(order) and order.stamp.epoch > @fittings[Int(order.from)].epoch {
        @controllers[Int(order.from)].has_reached(order.stamp)
      }
    }
}

// A commander never counts a beat as answered unless a valve has got at least that far.
spec fn Cluster.answers_come_from_valves(self) -> Bool {
  (every controller in @controllers {
    if controller.role is :commanding(command) and command.answered_beat > 0 {
      any valve in @valves {
        not Stamp { epoch: controller.epoch, beat: command.answered_beat }.is_after(valve.newest)
      }
    }
  })
    and every message in @network.history {
      if message is :receipt(from, _, stamp) { not stamp.is_after(@valves[Int(from)].newest) }
    }
}

// ---- Spares

// Nothing names a unit before it's fitted, so no vote gives a spare an epoch from before its time.
spec fn Cluster.no_unit_is_named_early(self) -> Bool {
  (every fitting in @fittings {
    fitting.epoch <= @witness.term.epoch and fitting.next_serial <= @setpoints.size
  })
    and (every message in @network.history {
      match message {
        :request(from, _) => from.number <= @controllers[Int(from.id)].number
        :vote(to, epoch, _) => is_in_its_time(to, epoch, @controllers, @fittings)
        else => true
      }
    })
    and if @witness.term.holder is some(holder) {
      is_in_its_time(holder, @witness.term.epoch, @controllers, @fittings)
    }
}

// The unit is an earlier one, or it's the present one and the epoch was granted since it was
// fitted.
spec fn is_in_its_time(
  unit: Unit,
  epoch: Epoch,
  controllers: [Controller; 2],
  fittings: [Fitting; 2],
) -> Bool {
  present = controllers[Int(unit.id)].number
  unit.number < present or (unit.number == present and epoch > fittings[Int(unit.id)].epoch)
}

// ---- Targets

// A commander never falls behind its own orders' targets. And a confirmation never comes from a
// later epoch than its recipient commands, or next will, so it can't get ahead of its successor.
spec fn Cluster.commanders_keep_up_with_targets(self) -> Bool {
  (every message in @network.history {
    if message is :order(order) { @controllers[Int(order.from)].has_kept_up_with(order) }
  })
    and every message in @network.history {
      match message {
        :renewal(id, Stamp { epoch, .. }, _) | :confirmation(id, epoch, _) =>
          epoch <= max(@controllers[Int(id)].epoch, @fittings[Int(id)].epoch)
        else => true
      }
    }
}
