// Words a run for the person who is watching it.
import ./cluster { Effect }
import ./network { Traffic }
import ./protocol { ControllerId, Message, Node, Setpoint, Stamp, Target, Time, starting_target }
import ./simulation { Event, Reading }
import ./straying { Stretch }
import ./summary { Summary }
import ./tank
import ./targets { Targets }
import ./thermostat { Celsius }

// Where the gauge is empty. A run with targets needs the wide one, since they go down to 10 °C.
const narrow_gauge_floor = 17.0
const wide_gauge_floor = 2.0

pub data Detail {
  reading_interval: Duration,
  shows_messages: Bool,
  shows_targets: Bool,  // A run that's given no target never mentions one, even the starting one.
} where reading_interval > 0s

// Returns the lines of the timeline for one event. Most events have none. `in_effect` is the newest
// target that has taken effect.
pub fn timeline(now: Time, event: Event, detail: Detail, in_effect: Target) -> Text {
  var lines = List<Text>()
  match event {
    :fault(fault) => lines.push("!! {fault}")
    :target(setpoint, is_missed) => {
      lines.push("!! {target_text(setpoint)}")
      if is_missed { lines.push("-- {target_text(setpoint)} is missed") }
    }
    :delivery(delivery) => {
      if detail.shows_messages {
        lines.push("   {message_text(delivery.message, detail.shows_targets)}")
      }

      if delivery.effect is some(effect) and effect_text(effect) is some(text) {
        lines.push("-- {text}")
      }

      if delivery.effect is some(:took_command(id, _, target)) and target != starting_target {
        lines.push("-- {steering_text(id, target)}")
      }
    }
    :reading(reading) => if now.round_down(detail.reading_interval) == now {
      lines.push(reading_text(reading, in_effect, detail.shows_targets))
    }
    :end => {}
  }

  if lines.is_empty() { return "" }
  lines.map(line => "{clock(now)}  {line}\n").join("")
}

fn clock(time: Time) -> Text {
  seconds = time.seconds()
  "{seconds / 3600}:{(seconds / 60 % 60).zero_pad(2)}:{(seconds % 60).zero_pad(2)}"
    + ".{(time.ms() % 1000).zero_pad(3)}"
}

// Routine orders aren't worth a line.
fn effect_text(effect: Effect) -> Text? {
  match effect {
    :granted(to, epoch) => "witness grants epoch {epoch} to {to.name}"
    :took_command(id, epoch, _) => "{id.name} takes command in epoch {epoch}"
    :stepped_down(id, newer) => "{id.name} hears of epoch {newer} and steps down"
    :recorded(target) => "witness records {target_text(target.setpoint)}"
    :steered(id, target) => steering_text(id, target)
    :judged(order, :refused) => "{Node.valve(order.to).label()} refuses {order.from.name}'s order from epoch {order.stamp.epoch}"
    :judged(_, :obeyed | :ignored) => none
  }
}

fn steering_text(id: ControllerId, target: Target) -> Text {
  "{id.name} steers to {target.setpoint} °C"
}

fn message_text(message: Message, shows_targets: Bool) -> Text {
  (from, to) = message.route()
  contents = match message {
    :request(_, wanted) => "request for epoch {wanted}"
    :vote(_, epoch, record) if shows_targets => "vote for epoch {epoch}{target_suffix(record)}"
    :vote(_, epoch, _) => "vote for epoch {epoch}"
    :denial(_, newest) => "denial, the newest epoch is {newest}"
    :heartbeat(_, stamp) => "heartbeat, {stamp_text(stamp)}"
    :renewal(_, stamp, proposed) => "renewal, {stamp_text(stamp)}{target_suffix(proposed)}"
    :confirmation(_, _, record) => "confirmation of {target_text(record.setpoint)}"
    :order(order) => "order to {order.position.name}, {stamp_text(order.stamp)}"
    :receipt(_, _, newest) => "receipt, last obeyed {stamp_text(newest)}"
  }

  "{from.label()} > {to.label()}: {contents}"
}

fn target_text(setpoint: Setpoint) -> Text { "target {setpoint} °C" }
fn stamp_text(stamp: Stamp) -> Text { "epoch {stamp.epoch} beat {stamp.beat}" }

fn target_suffix(target: Target?) -> Text {
  if target is some(Target { setpoint, .. }) { ", {target_text(setpoint)}" } else { "" }
}

fn reading_text(reading: Reading, in_effect: Target, shows_targets: Bool) -> Text {
  command = match reading.in_command {
    [] => "nobody in command"
    [id] => "{id.name} in command"
    else => "both claim command"
  }

  temperature = reading.temperature
  bar = gauge(
    temperature,
    empty_at: if shows_targets { wide_gauge_floor } else { narrow_gauge_floor },
  )
  suffix = if shows_targets { target_suffix(in_effect) } else { "" }
  "{temperature.to_fixed(2)} °C {bar} {reading.open_valves} open, {command}{suffix}"
}

// Draws a bar, which is full when the beer is about to overheat.
fn gauge(temperature: Celsius, empty_at: Celsius) -> Text {
  width = 20
  share = (temperature - empty_at) / (tank.overheats_above - empty_at)
  filled = (share * F64(width)).round().to_int_clamped(0, width)
  "[{"#".repeat(filled).pad_end(width, '.')}]"
}

pub fn totals(summary: Summary, traffic: Traffic, shows_targets: Bool) -> Text {
  var text = """
    Faults:    {summary.faults.with_commas()}
    Messages:  {traffic_text(traffic)}
    Epochs:    {summary.epochs.with_commas()} granted
    Orders:    {orders_text(summary)}
    Gap:       at most {seconds_text(summary.longest_unattended)} with no order obeyed

    """
  if shows_targets {
    text.add("Targets:   {targets_text(summary.targets)}\n")
    if summary.straying.worth_reporting() is some(stretch) {
      text.add("Astray:    {stretch_text(stretch)}\n")
    }
  }

  text + "Beer:      {beer_text(summary)}\n"
}

fn traffic_text(traffic: Traffic) -> Text {
  "{traffic.sent.with_commas()} sent, {traffic.lost.with_commas()} lost, "
    + "{traffic.delayed.with_commas()} delayed, {traffic.repeated.with_commas()} repeated"
}

fn orders_text(summary: Summary) -> Text {
  "{summary.obeyed.with_commas()} obeyed, {summary.ignored.with_commas()} late or repeated, "
    + "{summary.refused.with_commas()} refused for an old epoch"
}

fn targets_text(targets: Targets) -> Text {
  "{targets.given().with_commas()} given, {targets.took_effect.with_commas()} took effect, "
    + "{targets.overtaken().with_commas()} overtaken, {targets.unmet().with_commas()} unmet, "
    + "longest wait {seconds_text(targets.longest_wait)}"
}

fn stretch_text(stretch: Stretch) -> Text {
  tolerance = straying.tolerance.text().without_trailing_zeros()
  "over {tolerance} °C from {target_text(stretch.setpoint)}, "
    + "{clock(stretch.first)} to {clock(stretch.last)}"
}

// Rounds up, so that a gap or a wait never looks shorter than it was.
fn seconds_text(time: Duration) -> Text { "{time.round_up(100ms).float_seconds().to_fixed(1)} s" }

fn beer_text(summary: Summary) -> Text {
  verdict = if summary.overheated() { "OVERHEATED" } else { "never overheated" }
  "{summary.coldest.to_fixed(2)} to {summary.warmest.to_fixed(2)} °C, {verdict}"
}
