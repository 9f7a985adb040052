import ./fixtures { at, is_about, london, new_york, reykjavik, sydney, tromso }

fn Location.on(self, midnight: Int) -> Daylight { @daylight(@mean_noon(midnight)) }

// These times are well known, but haven't been checked against an almanac.
test "the sun's times are within a minute of five solstices' that were written from memory" {
  (location, midnight, sunrise, sunset) = each(
    (london, "2027-06-21T00:00+01:00", "2027-06-21T04:43+01:00", "2027-06-21T21:21+01:00"),
    (london, "2027-12-21T00:00Z", "2027-12-21T08:04Z", "2027-12-21T15:53Z"),
    (new_york, "2027-06-21T00:00-04:00", "2027-06-21T05:25-04:00", "2027-06-21T20:31-04:00"),
    (sydney, "2027-12-22T00:00+11:00", "2027-12-22T05:41+11:00", "2027-12-22T20:06+11:00"),
    (reykjavik, "2027-06-21T00:00Z", "2027-06-21T02:55Z", "2027-06-22T00:04Z"),
  )
  daylight = location.on(at(midnight))
  expect is_about(daylight.sunrise, sunrise) and is_about(daylight.sunset, sunset)
}

test "a clock that's a whole day ahead of the sun still finds that date's noon" {
  kiritimati = Location { latitude: 1_870_000, longitude: -157_500_000 }
  expect kiritimati.mean_noon(at("2027-03-01T00:00+14:00")) == at("2027-03-01T12:30+14:00")
}

test "in polar night, the sun rises and sets at solar noon" {
  daylight = tromso.on(at("2027-12-21T00:00+01:00"))
  expect daylight.sunrise == daylight.sunset and is_about(daylight.sunset, "2027-12-21T11:42+01:00")
}

test "the midnight sun sets and rises in the same second, at solar midnight" {
  sunset = tromso.on(at("2027-06-21T00:00+02:00")).sunset
  expect sunset == tromso.on(at("2027-06-22T00:00+02:00")).sunrise
  expect is_about(sunset, "2027-06-22T00:46+02:00")
}

// The sun moves up to 0.23 degrees north or south on such a day, and at this latitude it takes 36
// minutes from solar noon or midnight to sink or climb that far.
test "a sunset doesn't jump as a polar season begins or ends" {
  midnight = at("2027-01-01T00:00+01:00") + each(0..365) * day
  expect (tromso.on(midnight + day).sunset - day - tromso.on(midnight).sunset).abs() < 36 * minute
}

test "each pole has about half a year of daylight" {
  pole = Location { latitude: each(-90_000_000, 90_000_000), longitude: 0 }
  var total = 0
  for days in 0..365 {
    daylight = pole.on(at("2027-01-01T00:00Z") + days * day)
    total += daylight.sunset - daylight.sunrise
  }

  expect 182 * day < total < 192 * day
}

test "any place and date has a sunrise that's no earlier than the last sunset" (
  location: Location,
  now: Moment,
) {
  expect location.on(now.seconds()).sunset <= location.on(now.seconds() + day).sunrise
}

// This is the one run-time check that isn't proved to pass. It allows 30 minutes, and depends on
// the time alone. The step falls on each season many times in a century, in which the curve hardly
// moves.
test "a sundial is within 20 minutes of mean solar time, in any year that the clock can show" {
  // That's a little more than 18,000 years on each side of 1970.
  for time in -578_000_000_000..578_000_000_000 by 53 * day {
    expect position_at(time).sundial_lead.abs() < 20.0 * 60.0
  }
}

const equation_epoch = at("2000-01-01T12:00Z")

// The closed sunrise equation, which shares no code or constants with the module. `sign` is -1 for
// sunrise and 1 for sunset, and `days` counts from 1 January 2000.
fn by_sunrise_equation(latitude: F64, longitude: F64, days: Int, sign: F64) -> F64 {
  mean_noon = F64(days) - longitude / 360.0
  var event = mean_noon
  for _ in 0..3 {
    anomaly = (357.5291 + 0.98560028 * event).floor_mod(360.0).to_radians()
    center = 1.9148 * anomaly.sin() + 0.02 * (2.0 * anomaly).sin()
    ecliptic = anomaly + (center + 282.9372 + 0.0000471 * event).to_radians()
    transit = mean_noon + 0.0053 * anomaly.sin() - 0.0069 * (2.0 * ecliptic).sin()
    declination = (ecliptic.sin() * 0.39777).asin()
    north = latitude.to_radians()
    cosine = (-0.01454 - north.sin() * declination.sin()) / (north.cos() * declination.cos())
    event = transit + sign * cosine.acos().to_degrees() / 360.0
  }

  F64(equation_epoch) + event * 86_400.0
}

test "up to 60 degrees from the equator, it's within a minute of the sunrise equation until 2100" {
  latitude = each(-60, -35, 0, 23, 48, 60)
  longitude = each(-179, -74, 0, 139, 180)
  location = Location { latitude: latitude * 1_000_000, longitude: longitude * 1_000_000 }
  for days in 9000..36_525 by 193 {
    daylight = location.on(at("2000-01-01T00:00Z") + days * day - longitude * 240)
    expect F64(daylight.sunrise)
      .is_near(by_sunrise_equation(F64(latitude), F64(longitude), days, -1.0), 60.0)
    expect F64(daylight.sunset)
      .is_near(by_sunrise_equation(F64(latitude), F64(longitude), days, 1.0), 60.0)
  }
}

// The sun's altitude in degrees, from the sunrise equation's terms.
fn altitude_by_equation(latitude: F64, longitude: F64, time: Int) -> F64 {
  days = F64(time - equation_epoch) / 86_400.0
  anomaly = (357.5291 + 0.98560028 * days).floor_mod(360.0).to_radians()
  center = 1.9148 * anomaly.sin() + 0.02 * (2.0 * anomaly).sin()
  ecliptic = anomaly + (center + 282.9372 + 0.0000471 * days).to_radians()
  transit = 0.0053 * anomaly.sin() - 0.0069 * (2.0 * ecliptic).sin() - longitude / 360.0
  hour_angle = (360.0 * (days - transit)).floor_mod(360.0).to_radians()
  declination = (ecliptic.sin() * 0.39777).asin()
  north = latitude.to_radians()
  sine = north.sin() * declination.sin() + north.cos() * declination.cos() * hour_angle.cos()
  sine.asin().to_degrees()
}

// There the sun skims the horizon, so this compares its height and not the time.
test "beyond 60 degrees, the sun is up between sunrise and sunset, and down outside them" {
  latitude = each(-1, 1) * each(62, 66, 67, 72, 78, 85, 89, 90)
  location = Location { latitude: latitude * 1_000_000, longitude: 15_000_000 }

  // A pole's one sunrise or sunset can come at any hour, and the sun at noon decides for the date.
  // It climbs or sinks up to 0.2 degrees in half a day.
  tolerance = 0.05 + if latitude.abs() == 90 { 0.2 } else { 0.0 }
  for days in 0..365 {
    midnight = at("2027-01-01T00:00+01:00") + days * day
    daylight = location.on(midnight)
    edges = [daylight.sunrise - 1, daylight.sunrise, daylight.sunset - 1, daylight.sunset]
    for time in edges[..] + [midnight + hour, midnight + 12 * hour, midnight + 23 * hour] {
      // Around midnight, the daylight may be another date's.
      if (time - midnight - 12 * hour).abs() > 11 * hour { continue }
      altitude = altitude_by_equation(F64(latitude), 15.0, time)
      if daylight.sunrise <= time < daylight.sunset {
        expect altitude > -0.833 - tolerance
      } else {
        expect altitude < -0.833 + tolerance
      }
    }
  }
}

// A vacation's draw depends on a change's exact second, so an upgrade that moved a sunset by one
// would move that change by far more. These sums were recorded from the first version.
test "the sun's times are the same to the second in every release" {
  (location, recorded) =
    each((london, 55_401_050), (new_york, 74_771_910), (sydney, 15_519_550), (tromso, 50_591_283))
  var total = 0
  for days in 0..3650 by 10 {
    midnight = at("2027-01-01T00:00Z") + days * day
    daylight = location.on(midnight)
    total += (daylight.sunrise - midnight) + 2 * (daylight.sunset - midnight)
  }

  expect total == recorded
}
