# Notes

## Open questions
- **What is one spell?** SPEC.md doesn't say. Here a warm spell lasts until two days in a row have
  neither a high nor a low above normal, and a cold spell likewise. So one mild day doesn't split a
  heat wave, and neither do missing days.
- **Does a record need a complete history?** Here it doesn't: a record is the most extreme reading
  on file. Only "since", "in N years" and "of the year" need every day between.
- **Which year is the current one?** The year of the file's last temperature, and not the clock's,
  so a file always gives the same picture.

## Rules that must always hold
1. Tying a record is never called breaking it.
2. A leap day never shifts another date: March 1 is compared with, and drawn at, March 1.
3. "Warmest since" or "coldest since" is said only if every day between has a reading, and none of
   them was as warm or as cold.
4. One spell of weather earns at most one callout.
5. A callout never covers the weather or another callout, and never leaves the chart.
6. A missing rain reading never passes for a dry day.

## Other rules
- Normals average the thirty years before the one that's shown, or as many as there are. Each date
  needs 20 highs and 20 lows within a week of it, which is about two years, or the file is refused.
- The record band shows the records as they stood when the year began.
- February 29 has its own records and its own column, which is left without a bar in a common year.
- A day goes by its high and a night by its low, so "coldest day" means the lowest high.
- A remark needs a reading that's beyond normal. A daily record needs five earlier readings for the
  date, an all-time record five years of them, and "in N years" two whole years, rounded down.
- A streak is seven days or more with highs on one side of normal, by a degree on average. It may
  begin in the year before, and a missing day ends it.
- A remark is true as of its own date, but an all-time record that has fallen again isn't mentioned.
- If several days hold a record, the latest is named.
- One day gets at most one callout, even if it set both a warm and a cold record.
- Only temperatures earn callouts. There are six by default. Any that find no room are left out of
  the picture, with a warning, but stay in the script.
- A month with missing rain is labeled "at least", and isn't used for that month's normal. A trace
  counts as no rain. Rain from before the first temperature is ignored.
- A file is refused for a repeated date, a low above its high, or a reading outside −98 to 150 °F,
  −95 to 65 °C, or 0 to 80 in (2,000 mm). That keeps codes such as -99 from becoming records.
- Temperatures may have two decimal places and rain three. More is refused, since rounding could
  make or unmake a tie.
