// The witness decides which controller is in command, by granting epochs. It also records the
// target, so that each new commander carries on with it.
import ./protocol { ControllerId, Epoch, Stamp, Target, Time, Unit, silence_limit, starting_target }

// The newest epoch and the unit that it went to.
pub data Term { epoch: Epoch = 0, holder: Unit? = none }

pub type Witness {
  // The term and the record are all that it keeps on disk.
  pub readonly term: Term = Term {},
  pub readonly record: Target = starting_target,  // the newest target that a commander has told it
  // The term's holder can't be superseded before this time.
  pub readonly protected_until: Time = 0s,
  pub readonly last_renewal: Stamp = Stamp {},
}
  // Epochs only go up, and an epoch never changes hands.
  claim every method { @term == old @term or @term.epoch > old @term.epoch }
  claim every method except [heed] { @record == old @record }

pub fn Witness.new() -> Witness { Witness {} }

// Forgets all but its disk. The term's holder may be alive, and gets a full period in which to say
// so.
pub fn Witness.restart(edit self, now: Time) {
  claim @term == old @term and @protected_until == now + silence_limit

  self = Witness { term: @term, record: @record, protected_until: now + silence_limit }
}

// Grants the epoch if it's new and the last one's holder has gone silent. Returns whether the
// candidate holds the newest epoch, so a candidate whose vote was lost can simply ask again.
// Another unit with the holder's name doesn't hold it, since it can't know which beats have been
// used.
pub fn Witness.consider(edit self, candidate: Unit, wanted: Epoch, now: Time) -> Bool {
  claim if wanted > old @term.epoch and now >= old @protected_until {
    @term == Term { epoch: wanted, holder: candidate } and @protected_until == now + silence_limit
  } else {
    self == old self
  }

  claim result == (@term.holder == candidate)

  if wanted > @term.epoch and now >= @protected_until {
    @term = Term { epoch: wanted, holder: candidate }
    @protected_until = now + silence_limit
  }

  @term.holder == candidate
}

// Notes that the holder is alive. Only a beat that's new counts, or else echoes of a dead
// controller could keep its partner out of command.
pub fn Witness.renew(edit self, stamp: Stamp, now: Time) {
  claim @term == old @term
  claim if (old self).is_sign_of_life(stamp) {
    @last_renewal == stamp and @protected_until == now + silence_limit
  } else {
    self == old self
  }

  if stamp.epoch == @term.epoch and stamp.is_after(@last_renewal) {
    @last_renewal = stamp
    @protected_until = now + silence_limit
  }
}

// A renewal is news if it's from the newest epoch, and later than the last one heard.
pub spec fn Witness.is_sign_of_life(self, stamp: Stamp) -> Bool {
  stamp.epoch == @term.epoch and stamp.is_after(@last_renewal)
}

// Whether a renewal gets a denial, which tells its sender that it has been superseded. The holder's
// name gets none, since a denial that overtook its vote would make it ignore that vote.
pub fn Witness.denies_renewal(self, from: ControllerId, epoch: Epoch) -> Bool {
  epoch < @term.epoch and @term.holder?.id != from
}

// Takes in the target that a renewal carries, however late, and returns whether to confirm the
// record. A superseded commander mustn't hear of it, or it could get ahead of its successor's
// target.
pub fn Witness.heed(edit self, epoch: Epoch, target: Target) -> Bool {
  claim result == (epoch == @term.epoch)
  claim @record == (old self).record_after(epoch, target) and @has_changed_only_record(old self)

  if epoch != @term.epoch { return false }
  if target.is_newer_than(@record) { @record = target }
  true
}

// Only a newer target from the newest epoch changes the record.
pub spec fn Witness.record_after(self, epoch: Epoch, proposed: Target?) -> Target {
  target = proposed else return @record
  if epoch == @term.epoch and target.serial > @record.serial { target } else { @record }
}

pub spec fn Witness.has_changed_only_record(self, before: Witness) -> Bool {
  self == Witness { ..before, record: @record }
}
