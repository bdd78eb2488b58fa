// Where each date and temperature goes in the picture.
import time { Date }
import ./almanac { Almanac }
import ./calendar { Slot, slot_count, slot_of }
import ./geometry { Point, Rect }
import ./records { Extreme, daily_record }
import ./station { Day, Degrees, Temperature }
import ./svg { pixel }

pub const slot_width = 5

pub const temperature_panel = Rect {
  left: 130,
  top: 170,
  right: 130 + slot_count * slot_width,
  bottom: 870,
}

// All that's drawn for one date. The records are those that stood when the year began.
pub data Column {
  record_high: Temperature?,
  record_low: Temperature?,
  normal_high: Degrees,
  normal_low: Degrees,
  day: Day,
}

fn Column.temperatures(self) -> List<Degrees> {
  var all: List<Degrees> = [@normal_high, @normal_low]
  for reading in [@record_high, @record_low, @day.high, @day.low] {
    if reading is some(value) { all.push(value) }
  }

  all
}

// `columns` has one entry for each slot. `headroom` stays empty above and below the weather.
pub data Plot { columns: List<Column>, coldest: Degrees, hottest: Degrees, headroom: Int }
  where coldest < hottest

pub fn Plot.of(almanac: Almanac, headroom: Int) -> Plot {
  columns = calendar.slot_dates().map(date => column_for(almanac, date))
  all = columns.flat_map(column => column.temperatures())
  coldest = all.min() else panic("every date has normals")
  hottest = all.max() else panic("every date has normals")
  Plot { columns, coldest: coldest - 1, hottest: hottest + 1, headroom }
}

fn record_day(almanac: Almanac, extreme: Extreme, date: Date) -> Day? {
  record = try daily_record(almanac.station, extreme, date, almanac.through.year)
  almanac.station.on(record.date)
}

fn column_for(almanac: Almanac, date: Date) -> Column {
  this_year = Date.of(almanac.through.year, date.month, date.day)
  Column {
    record_high: record_day(almanac, :warm_day, date)?.high,
    record_low: record_day(almanac, :cold_night, date)?.low,
    normal_high: almanac.normals.at(:high, slot_of(date)).mean,
    normal_low: almanac.normals.at(:low, slot_of(date)).mean,
    day: if this_year is some(day) and day <= almanac.through {
      almanac.station.on(day)
    } else {
      Day {}
    },
  }
}

pub fn left_of(slot: Int) -> Int { temperature_panel.left + slot * slot_width }

pub fn Plot.y(self, degrees: Degrees) -> F64 {
  share = F64(@hottest - degrees) / F64(@hottest - @coldest)
  F64(temperature_panel.top + @headroom) + share * F64(temperature_panel.height() - 2 * @headroom)
}

pub fn Plot.point(self, slot: Slot, degrees: Degrees) -> Point {
  Point { x: left_of(slot) + slot_width / 2, y: pixel(@y(degrees)) }
}

pub fn Plot.span(self, slot: Slot, high: Degrees, low: Degrees) -> Rect {
  Rect {
    left: left_of(slot),
    top: pixel(@y(high)),
    right: left_of(slot + 1),
    bottom: pixel(@y(low)),
  }
}

// Returns the area that holds everything that's drawn for one date.
pub fn Plot.extent(self, slot: Slot) -> Rect {
  all = @columns[slot].temperatures()
  highest = all.max() else panic("every date has normals")
  lowest = all.min() else panic("every date has normals")
  @span(slot, highest, lowest)
}

// Returns the round temperatures that get a grid line.
pub fn Plot.ticks(self) -> List<Int> {
  low = @coldest.to_int(:ceiling)
  high = @hottest.to_int(:floor)
  step = [1, 2, 5, 10, 20].first_where(size => (high - low) / size <= 9) else 50
  var ticks = List<Int>()
  for tick in low.ceil_div(step) * step..=high by step { ticks.push(tick) }
  ticks
}
