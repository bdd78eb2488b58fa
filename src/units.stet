import ./station { Rain, Temperature }

// The units of a file's readings. Nothing is ever converted. The limits lie just beyond the world
// records, which keeps a code for "missing", such as -99.9 or 999, from becoming a record.
pub table Units | scale: Str | depth: Str | coldest: Temperature | hottest: Temperature
    | wettest: Rain {
  us     | "°F" | "in" | -140 | 150 | 80
  metric | "°C" | "mm" | -95  | 65  | 2000
}
