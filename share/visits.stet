import ./days { Day }

// The days that a plumber can plan a visit for.
pub fn possible_days(today: Day) -> List<Day> { List.filled_by(14, i => today + i) }
