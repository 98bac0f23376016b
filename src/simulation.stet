// Runs the cluster and the tank in simulated time. A run depends on nothing but its plan.
import random
import ./actions { Action, Fault, Scheduled }
import ./cluster { Cluster, Delivery }
import ./network { Conditions, Traffic }
import ./protocol { ControllerId, Node, Setpoint, Time, beat_interval }
import ./tank
import ./thermostat { Celsius }

pub data Plan {
  seed: Int = 1,
  duration: Duration,
  conditions: Conditions = Conditions {},
  schedule: List<Scheduled> = [],  // In a tie, actions happen in the order given.
}

pub fn Plan.has_targets(self) -> Bool { @schedule.any(scheduled => scheduled.action is :target(_)) }

pub data Reading { temperature: Celsius, open_valves: Int, in_command: List<ControllerId> }

pub type Event =
  | fault(Fault)
  | target(Setpoint, is_missed: Bool)
  | delivery(Delivery)
  | reading(Reading)  // There's one on every beat.
  | end               // This comes last, at the plan's last instant.

// Tells `observe` of each event, up to and including the plan's last instant.
pub fn run<E>(plan: Plan, observe: fn(Time, Event) fails E) -> Traffic uses nothing {
  var world = World.new(plan)
  loop {
    (now, step) = world.next_step()
    if now > plan.duration { break }
    if world.take_step(step, now) is some(event) { observe(now, event) }
  }

  observe(plan.duration, :end)
  world.cluster.network.traffic
}

type World {
  cluster: Cluster,
  temperature: Celsius = tank.starting_temperature,
  next_beat: Time = 0s,
  pending: List<Scheduled>,  // The next one is last.
}

type Step = action(Action) | delivery | beat

fn World.new(plan: Plan) -> World {
  World {
    cluster: Cluster.new(plan.conditions, random.new(plan.seed)),
    pending: plan.schedule.sorted_by(scheduled => scheduled.at).reversed(),
  }
}

// In a tie, faults and targets go first, and then deliveries.
fn World.next_step(self) -> (Time, Step) {
  var next = (@next_beat, Step.beat)
  if @cluster.network.next_arrival() is some(at) and at <= next.0 { next = (at, :delivery) }
  if @pending.last() is some(Scheduled { at, action }) and at <= next.0 {
    next = (at, :action(action))
  }

  next
}

fn World.take_step(edit self, step: Step, now: Time) -> Event? {
  match step {
    :action(action) => {
      _ = @pending.pop()
      @act(action, now)
    }
    :delivery => :delivery(try @cluster.deliver(now))
    :beat => :reading(@beat(now))
  }
}

fn World.act(edit self, action: Action, now: Time) -> Event {
  match action {
    :fault(fault) => {
      apply(edit @cluster, fault, now)
      :fault(fault)
    }
    :target(setpoint) => :target(setpoint, not @cluster.give_target(setpoint))
  }
}

// The nodes act on the present temperature, and then the tank moves on to the next beat's.
fn World.beat(edit self, now: Time) -> Reading {
  @cluster.tick(@temperature, now)
  reading = Reading {
    temperature: @temperature,
    open_valves: @cluster.valves.count(valve => valve.position == :open),
    in_command: ControllerId.all.filter(id => @cluster.controller(id).is_in_command()),
  }

  @temperature = tank.after(@temperature, reading.open_valves, beat_interval)
  @next_beat = now + beat_interval
  reading
}

fn apply(edit cluster: Cluster, fault: Fault, now: Time) {
  claim match fault {
    :crash(node) =>
      not cluster.is_running(node) and cluster.has_only_its_disk(old cluster, node, now)
    :restart(node) => cluster.is_running(node) and cluster.has_only_its_disk(old cluster, node, now)
    :replace(id) => cluster.has_new_spare(old cluster, id, now)
    else => every node: Node { cluster.has_left_alone(old cluster, node) }
  }

  // A crash, a restart or a swap befalls just the node that it names.
  claim if fault is :crash(node) | :restart(node) { cluster.has_changed_only(old cluster, node) }
  claim if fault is :replace(id) {
    cluster.has_changed_only(old cluster, :controller(id))
      and identical(cluster.network, old cluster.network)
  }

  claim every from: Node {
    every to: Node {
      cluster.network.is_cut(from, to)
        == leaves_cut(fault, from, to, (old cluster).network.is_cut(from, to))
    }
  }

  match fault {
    :crash(node) => cluster.crash(node, now)
    :restart(node) => cluster.restart(node, now)
    :replace(id) => cluster.replace(id, now)
    :cut(a, b) => cluster.cut(a, b)
    :mend(a, b) => cluster.mend(a, b)
    :isolate(node) => for other in protocol.nodes { cluster.cut(node, other) }
    :rejoin(node) => for other in protocol.nodes { cluster.mend(node, other) }
  }
}

// Whether a link is cut after the fault.
spec fn leaves_cut(fault: Fault, from: Node, to: Node, was_cut: Bool) -> Bool {
  match fault {
    :crash(_) | :restart(_) | :replace(_) => was_cut
    :cut(a, b) => was_cut or (from, to) == (a, b) or (from, to) == (b, a)
    :mend(a, b) => was_cut and (from, to) != (a, b) and (from, to) != (b, a)
    :isolate(node) => was_cut or from == node or to == node
    :rejoin(node) => was_cut and from != node and to != node
  }
}
