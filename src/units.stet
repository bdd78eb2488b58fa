import ./station { Depth, Rain, Temperature }

// The units of a file's readings. Nothing is ever converted. A day or a month with less than
// `min_rain` isn't news.
pub table Units | scale: Str | depth: Str | depth_places: Int | min_rain: Depth {
  us            | "°F"       | "in"       | 2                 | 0.25
  metric        | "°C"       | "mm"       | 0                 | 6
}

pub data Limits { coldest: Temperature, hottest: Temperature, wettest: Rain }

// These lie just beyond the world records, which keeps a code for "missing", such as -9999, from
// becoming a record. The exception is cold in °F, where -99 is a far likelier code than a reading.
pub fn Units.limits(self) -> Limits {
  match self {
    :us => Limits { coldest: -98, hottest: 150, wettest: 80 }
    :metric => Limits { coldest: -95, hottest: 65, wettest: 2000 }
  }
}
