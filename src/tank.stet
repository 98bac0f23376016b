// The tank's temperature. The numbers are made up, and much quicker than a real tank's.
import ./thermostat { Celsius }

pub const starting_temperature = 18.0
pub const overheats_above = 22.0

const room_temperature = 20.0
const coolant_temperature = 2.0

const yeast_heat = 0.01  // °C each second

// The share of a difference in temperature that's evened out each second.
const wall_transfer = 0.0005
const jacket_transfer = 0.00125

pub fn after(temperature: Celsius, open_valves: Int, elapsed: Duration) -> Celsius {
  through_wall = wall_transfer * (room_temperature - temperature)
  through_jackets = F64(open_valves) * jacket_transfer * (coolant_temperature - temperature)
  temperature + (yeast_heat + through_wall + through_jackets) * elapsed.float_seconds()
}
