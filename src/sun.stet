// Sunrise and sunset, from the Astronomical Almanac's short formulas for the sun's position.
import ./units { day, eon, hour, minute }

// In millionths of a degree. North and east are positive.
pub type Latitude = Int where -90_000_000 <= it <= 90_000_000
pub type Longitude = Int where -180_000_000 <= it <= 180_000_000

pub data Location { latitude: Latitude, longitude: Longitude }

pub data Daylight { sunrise: Int, sunset: Int }

// The sun's upper edge appears to touch the horizon when its center is this many degrees up.
const horizon_altitude = -0.833

// Noon on 1 January 2000, from which the formulas count days.
const formula_epoch = 946_728_000

// A sundial is never this far from mean solar time. In our age it's within 17 minutes.
const max_sundial_lead = 30 * minute

// The declination is in radians. A sundial is `sundial_lead` seconds ahead of mean solar time.
type Position { declination: F64, sundial_lead: F64 }

fn radians(degrees: F64) -> F64 { degrees.floor_mod(360.0).to_radians() }

fn position_at(time: Int) -> Position {
  require time.abs() <= 3 * eon

  days = F64(time - formula_epoch) / F64(day)
  mean_longitude = 280.460 + 0.9856474 * days
  anomaly = radians(357.528 + 0.9856003 * days)
  longitude = radians(mean_longitude + 1.915 * anomaly.sin() + 0.020 * (2.0 * anomaly).sin())
  tilt = radians(23.439 - 0.0000004 * days)
  right_ascension = (tilt.cos() * longitude.sin()).atan2(longitude.cos()).to_degrees()
  lead_degrees = (mean_longitude - right_ascension + 180.0).floor_mod(360.0) - 180.0
  Position {
    declination: (tilt.sin() * longitude.sin()).asin(),
    sundial_lead: lead_degrees / 360.0 * F64(day),
  }
}

// How many seconds the mean solar time here is ahead of UTC.
fn Location.solar_offset(self) -> Int { @longitude * day / 360_000_000 }

// Whether a clock that's `offset` seconds ahead of UTC is within `limit` seconds of mean solar time
// here, the shorter way around a 24-hour dial.
pub fn Location.is_clock_within(self, offset: Int, limit: Int) -> Bool {
  require offset.abs() <= day, 0 <= limit <= day

  // Microseconds need no rounding: the sun takes 240 to cross a millionth of a degree.
  second = 1_000_000
  ahead = (offset * second - @longitude * 240).floor_mod(day * second)
  min(ahead, day * second - ahead) <= limit * second
}

// Returns the one time in the 24 hours from `start` when it's noon here by mean solar time. By a
// clock, that's the same time all year.
pub fn Location.mean_noon(self, start: Int) -> Int {
  require start.abs() <= 2 * eon
  claim start <= result < start + day

  // The sun takes four minutes to cross each degree.
  claim (result + @longitude * 240 / 1_000_000).floor_mod(day) == 12 * hour

  start + (12 * hour - @solar_offset() - start).floor_mod(day)
}

// Returns when a sundial shows what mean solar time shows at `mean_time`.
fn by_sundial(mean_time: Int) -> Int {
  require mean_time.abs() <= 3 * eon
  claim (result - mean_time).abs() <= max_sundial_lead

  lead = position_at(mean_time).sundial_lead.round().to_int(-max_sundial_lead, max_sundial_lead)
  mean_time - (lead else sundial_is_far_off())
}

// The prover can't follow sines, so a test shows that no date reaches this.
fn sundial_is_far_off() -> never { panic("a sundial is always close to mean solar time") }

fn Location.is_sun_up(self, time: Int) -> Bool {
  require time.abs() <= 3 * eon

  Position { declination, sundial_lead } = position_at(time)
  sundial = F64((time + @solar_offset()).floor_mod(day)) + sundial_lead
  hour_angle = radians(sundial / F64(day) * 360.0 - 180.0)
  latitude = (F64(@latitude) / 1_000_000.0).to_radians()
  altitude_sine =
    latitude.sin() * declination.sin() + latitude.cos() * declination.cos() * hour_angle.cos()
  altitude_sine > horizon_altitude.to_radians().sin()
}

// Returns when the sun crosses the horizon between a solar noon and the midnight before or after
// it. A search, unlike the usual closed formula, has no trouble near the poles.
fn Location.crossing(self, noon: Int, midnight: Int) -> Int {
  require noon.abs() <= 3 * eon, midnight.abs() <= 3 * eon
  claim min(noon, midnight) <= result <= max(noon, midnight)

  // If the sun does cross, this is a second of daylight that's next to one of darkness.
  claim if @is_sun_up(noon) and not @is_sun_up(midnight) {
    @is_sun_up(result) and not @is_sun_up(result + (midnight - noon).sign())
  }

  if not @is_sun_up(noon) { return noon }
  if @is_sun_up(midnight) { return midnight }

  var light = noon, dark = midnight
  while (light - dark).abs() > 1 {
    invariant min(noon, midnight) <= min(light, dark) and max(light, dark) <= max(noon, midnight)
    invariant @is_sun_up(light) and not @is_sun_up(dark) and (light < dark) == (noon < midnight)

    middle = light + (dark - light) / 2
    if @is_sun_up(middle) { light = middle } else { dark = middle }
  }

  light
}

// Returns the sunrise and sunset around a mean noon. If the sun stays down, both are at solar noon.
// If it stays up, it sets at solar midnight and rises in the same second. Real sunrises and sunsets
// approach those times as such a season begins, so a schedule doesn't jump.
pub fn Location.daylight(self, mean_noon: Int) -> Daylight {
  require mean_noon.abs() <= 2 * eon
  claim mean_noon - 13 * hour < result.sunrise <= result.sunset < mean_noon + 13 * hour
  claim result.sunrise <= mean_noon + 30 * minute and result.sunset >= mean_noon - 30 * minute

  // In polar night, both are at solar noon.
  claim if not @is_sun_up(by_sundial(mean_noon)) {
    result.sunrise == by_sundial(mean_noon) and result.sunset == by_sundial(mean_noon)
  }

  // Otherwise each is where the sun crosses the horizon, or at a solar midnight when it's still up.
  claim if @is_sun_up(by_sundial(mean_noon)) {
    midnight = by_sundial(mean_noon - 12 * hour)
    if @is_sun_up(midnight) {
      result.sunrise == midnight
    } else {
      @is_sun_up(result.sunrise) and not @is_sun_up(result.sunrise - 1)
    }
  }

  claim if @is_sun_up(by_sundial(mean_noon)) {
    midnight = by_sundial(mean_noon + 12 * hour)
    if @is_sun_up(midnight) {
      result.sunset == midnight
    } else {
      @is_sun_up(result.sunset) and not @is_sun_up(result.sunset + 1)
    }
  }

  noon = by_sundial(mean_noon)
  Daylight {
    sunrise: @crossing(noon, by_sundial(mean_noon - 12 * hour)),
    sunset: @crossing(noon, by_sundial(mean_noon + 12 * hour)),
  }
}
