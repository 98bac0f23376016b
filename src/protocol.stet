// The names and numbers that all the nodes share.

// These are the controllers' names. Either of them may be in command.
pub type ControllerId = primary | standby

// One piece of hardware that has gone by a controller's name. Its number is built in, and isn't on
// its disk. The first under each name is 0.
pub data Unit { id: ControllerId, number: Size = 0 }

// The tank has two cooling jackets, with a valve for each.
pub type ValveId = upper | lower

pub type Position = open | shut

// A numbered term of office. The first is 1, and 0 means that there hasn't been one yet. A
// commander is "superseded" once a newer epoch is granted. To "replace" one is to fit a spare.
pub type Epoch = Int where it >= 0

// Marks what a controller sends while it's in command. It counts its beats from 1 in each epoch, so
// a receiver can tell news from a message that's late or repeated.
pub data Stamp { epoch: Epoch = 0, beat: Size = 0 }

pub fn Stamp.is_after(self, other: Stamp) -> Bool {
  claim result == ((@epoch, @beat) > (other.epoch, other.beat))

  @epoch > other.epoch or (@epoch == other.epoch and @beat > other.beat)
}

// The time since a run began. A node only ever compares it with its own earlier readings.
pub type Time = Duration

// How long the controller in command may be silent before the others give up on it.
pub const silence_limit = 5s

// How often each controller acts.
pub const beat_interval = 1s

pub type Degrees = Decimal(1)

// A temperature that the brewer may ask for, in °C.
pub type Setpoint = Degrees where 10 <= it <= 21

// The brewer's panel numbers its targets from 1, so two with the same setpoint can be told apart.
pub data Target { serial: Size, setpoint: Setpoint }

pub const starting_target = Target { serial: 0, setpoint: 18.0 }

pub fn Target.is_newer_than(self, other: Target) -> Bool { @serial > other.serial }

// A valve doesn't read `target`. It says what the order was made for, so that it can be checked.
pub data Order { from: ControllerId, to: ValveId, stamp: Stamp, position: Position, target: Target }

pub type Message =
  // A controller asks the witness for an epoch, and gets a vote or a denial. The network only reads
  // the name, so a vote may reach another unit than the one that it's for.
  | request(from: Unit, wanted: Epoch)
  | vote(to: Unit, epoch: Epoch, record: Target)
  | denial(to: ControllerId, newest: Epoch)
  // The controller in command tells its partner, and the witness, that it's still at work. The
  // witness answers a superseded commander's renewal with a denial.
  | heartbeat(from: ControllerId, stamp: Stamp)
  | renewal(from: ControllerId, stamp: Stamp, proposed: Target?)
  // The witness answers a renewal that carries a target, if that's from its newest epoch.
  | confirmation(to: ControllerId, epoch: Epoch, record: Target)
  // A valve answers every order with the stamp of the last one that it obeyed.
  | order(Order)
  | receipt(from: ValveId, to: ControllerId, newest: Stamp)

pub type Node = controller(ControllerId) | witness | valve(ValveId)

pub const nodes: List<Node> = [
  :controller(:primary),
  :controller(:standby),
  :witness,
  :valve(:upper),
  :valve(:lower),
]

pub table Node.label(self) -> Str {
  :controller(:primary) => "primary"
  :controller(:standby) => "standby"
  :witness              => "witness"
  :valve(:upper)        => "upper-valve"
  :valve(:lower)        => "lower-valve"
}

pub fn ControllerId.partner(self) -> ControllerId {
  if self == :primary { :standby } else { :primary }
}

// Returns the sender and the recipient.
pub fn Message.route(self) -> (Node, Node) {
  match self {
    :request(from, _) => (:controller(from.id), :witness)
    :vote(to, _, _) => (:witness, :controller(to.id))
    :renewal(from, _, _) => (:controller(from), :witness)
    :denial(to, _) | :confirmation(to, _, _) => (:witness, :controller(to))
    :heartbeat(from, _) => (:controller(from), :controller(from.partner()))
    :order(order) => (:controller(order.from), :valve(order.to))
    :receipt(from, to, _) => (:valve(from), :controller(to))
  }
}
