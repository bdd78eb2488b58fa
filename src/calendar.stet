// Lines up the dates of different years.
import time { Date }

pub const slot_count = 366

// A date's place in the year. February 29 has a slot of its own, which common years leave empty.
pub type Slot = Int where 0 <= it < slot_count

const first_slots: [Int; 12] = [0, 31, 60, 91, 121, 152, 182, 213, 244, 274, 305, 335]

pub fn slot_of(date: Date) -> Slot { first_slots[date.month - 1] + date.day - 1 }

// Two dates share a slot exactly when they have the same month and day, whatever their years.
pub proof fn leap_days_shift_nothing(a: Date, b: Date) {
  claim (slot_of(a) == slot_of(b)) == (a.month == b.month and a.day == b.day)
  claim if a.month < b.month or (a.month == b.month and a.day < b.day) { slot_of(a) < slot_of(b) }
}

// Returns a date for each slot, in order. They're in a leap year, and only month and day matter.
pub fn slot_dates() -> List<Date> {
  Date { year: 2000, month: 1, day: 1 }.through(Date { year: 2000, month: 12, day: 31 })
}

pub fn new_year(date: Date) -> Date { Date { year: date.year, month: 1, day: 1 } }

pub fn short_month(month: time.Month) -> Str { time.month_names[month - 1].first_bytes(3) }

pub fn short_date(date: Date) -> Text { "{short_month(date.month)} {date.day}" }

expect slot_dates().map(slot_of) == List.filled_by(slot_count, slot => Slot(slot))
expect slot_of(Date { year: 2023, month: 3, day: 1 }) == 60
