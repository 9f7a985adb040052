// The Gregorian calendar, with dates numbered from 1 January 1970. std's only has the years 0 to
// 9999, which are fewer than the server's clock can show.

// There's a year 0, and these reach over two eons on each side of 1970.
pub const last_year = 80_000
pub type Year = Int where -last_year <= it <= last_year

pub type Month = Int where 1 <= it <= 12

// A month's first to fourth such weekday, or 5 for its last.
pub type Week = Int where 1 <= it <= 5

pub type Weekday = monday | tuesday | wednesday | thursday | friday | saturday | sunday

pub spec fn weekday_numbered(number: Int) -> Weekday {
  match number.floor_mod(7) {
    0 => :thursday
    1 => :friday
    2 => :saturday
    3 => :sunday
    4 => :monday
    5 => :tuesday
    else => :wednesday
  }
}

// In seconds. The calendar repeats every 400 years, which have 146,097 days.
pub const mean_year = 31_556_952

fn days_in(year: Year, month: Month) -> Int {
  match month {
    2 => if year % 4 == 0 and (year % 100 != 0 or year % 400 == 0) { 29 } else { 28 }
    4 | 6 | 9 | 11 => 30
    else => 31
  }
}

// Returns the number of a month's first date.
fn first_of(year: Year, month: Month) -> Int {
  // Years are counted from 1 March of the year 0, so that a leap day comes at the end of one.
  (years, months) = if month >= 3 { (year, month - 3) } else { (year - 1, month + 9) }
  leap_days = years.floor_div(4) - years.floor_div(100) + years.floor_div(400)
  days_before_1970 = 719_468
  365 * years + leap_days + (153 * months + 2) / 5 - days_before_1970
}

// January 1970 begins on date 0, and each month begins where the one before it ends.
pub proof fn months_follow_each_other(year: Year, month: Month) {
  require year < last_year
  claim first_of(1970, 1) == 0
  claim first_of(year, month) + days_in(year, month)
    == if month < 12 { first_of(year, month + 1) } else { first_of(year + 1, 1) }
}

// Returns the number of a date such as the second Sunday of March 2027.
pub fn find_date(year: Year, month: Month, week: Week, weekday: Weekday) -> Int {
  claim weekday_numbered(result) == weekday
  claim if week < 5 {
    7 * (week - 1) <= result - first_of(year, month) < 7 * week
  } else {
    days_in(year, month) - 7 <= result - first_of(year, month) < days_in(year, month)
  }

  // It's near where it would be if all months were equally long.
  claim -5 * 86_400
    <= result * 86_400 - (12 * (year - 1970) + month - 1) * (mean_year / 12)
    <= 33 * 86_400

  earliest = first_of(year, month)
    + if week < 5 { 7 * (week - 1) } else { days_in(year, month) - 7 }
  earliest + (Int(weekday) - Int(Weekday.thursday) - earliest).floor_mod(7)
}
