// What can be scheduled in a run: a fault in the nodes or their links, or a target from the brewer.
import random
import time
import ./protocol { ControllerId, Degrees, Node, Setpoint, Time }

pub type Fault =
  | crash(Node)
  | restart(Node)
  | replace(ControllerId)  // swaps it for a spare
  | cut(Node, Node)
  | mend(Node, Node)
  | isolate(Node)  // cuts all of its links
  | rejoin(Node)   // mends all of its links

pub type Action = fault(Fault) | target(Setpoint)

pub data Scheduled { at: Time, action: Action }

pub Fault is Shown {
  fn text(self) -> Text {
    match self {
      :crash(node) => "crash {node.label()}"
      :restart(node) => "restart {node.label()}"
      :replace(id) => "replace {id.name}"
      :cut(a, b) => "cut {a.label()} {b.label()}"
      :mend(a, b) => "mend {a.label()} {b.label()}"
      :isolate(node) => "isolate {node.label()}"
      :rejoin(node) => "rejoin {node.label()}"
    }
  }
}

// The most time between the starts of two random troubles, and the longest that one lasts.
const max_trouble_gap = 60s
const max_trouble_length = 45s

// Makes up troubles that start before `end`. Each is undone after a while, and they may overlap.
pub fn chaos(seed: Int, end: Time) -> List<Scheduled> {
  // The network draws from a different generator, so its settings don't change the faults.
  var rng = random.stream(seed, 1), schedule = List<Scheduled>(), at = 0s
  loop {
    at += 1ms * rng.between(1, max_trouble_gap.ms())
    if at >= end { return schedule }
    (fault, repair) = random_trouble(edit rng)
    schedule.push(Scheduled { at, action: :fault(fault) })
    schedule.push(Scheduled {
      at: at + 1ms * rng.between(1, max_trouble_length.ms()),
      action: :fault(repair),
    })
  }
}

// Returns a fault, and the one that undoes it. Every link has a controller at one end.
fn random_trouble(edit rng: random.Rng) -> (Fault, Fault) {
  controller: Node = :controller(pick(edit rng, ControllerId.all))
  other = pick(edit rng, protocol.nodes.filter(node => node != controller))
  match rng.below(4) {
    0 => (:crash(controller), :restart(controller))
    1 => (:crash(other), :restart(other))
    2 => (:isolate(controller), :rejoin(controller))
    else => (:cut(controller, other), :mend(controller, other))
  }
}

fn pick<T: Copy>(edit rng: random.Rng, choices: [T]) -> T { choices[rng.below(choices.size)] }

pub type Mistake = no_time | unknown_node(Text) | same_node | no_spare | unknown_action | bad_target

pub Mistake is Shown {
  fn text(self) -> Text {
    match self {
      :no_time => "it must begin with a time, such as 90s or 2m30s"
      :unknown_node(name) =>
        "{name} isn't one of {protocol.nodes.map(node => node.label()).join(", ")}"
      :same_node => "a link needs two different nodes"
      :no_spare => "only a controller can be replaced, since the others have no spares"
      :unknown_action =>
        "the time must be followed by crash, restart, isolate or rejoin and a node, "
          + "or by replace and a controller, or by cut or mend and two nodes, "
          + "or by target and a temperature"
      :bad_target => "a target must be a number from 10 to 21, in digits with at most one decimal"
    }
  }
}

// Reads a line such as "2m crash primary", "90s cut standby witness" or "1m target 12.5".
pub fn parse(line: Str) -> Scheduled {
  words = line.words().list()
  at = time.parse_duration(words.first() else fail Mistake.no_time) else fail Mistake.no_time
  if at < 0s { fail Mistake.no_time }

  action: Action = match words[1..] {
    ["target", number] => :target(parse_setpoint(number) else fail Mistake.bad_target)
    ["target", ..] => fail Mistake.bad_target
    else => :fault(parse_fault(words[1..]))
  }

  Scheduled { at, action }
}

// Decimal's own reader would also take "+12", "12.", "12.50" and "1.2e1".
fn parse_setpoint(number: Str) -> Setpoint? {
  (whole, fraction) = number.cut('.')
  tenths = fraction else "0"
  if tenths.size != 1 or not concat([whole, tenths]).all(byte => byte.is_digit()) { return none }
  Setpoint.of(try Degrees.read(number))
}

fn parse_fault(words: [Str]) -> Fault {
  match words {
    ["crash", name] => :crash(parse_node(name))
    ["restart", name] => :restart(parse_node(name))
    ["replace", name] => {
      :controller(id) = parse_node(name) else fail Mistake.no_spare
      :replace(id)
    }
    ["isolate", name] => :isolate(parse_node(name))
    ["rejoin", name] => :rejoin(parse_node(name))
    ["cut" | "mend", a, b] if a == b => fail Mistake.same_node
    ["cut", a, b] => :cut(parse_node(a), parse_node(b))
    ["mend", a, b] => :mend(parse_node(a), parse_node(b))
    else => fail Mistake.unknown_action
  }
}

fn parse_node(name: Str) -> Node {
  protocol.nodes.first_where(node => node.label() == name) else fail Mistake.unknown_node(name)
}
