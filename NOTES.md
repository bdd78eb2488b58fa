# Notes

## Open questions
- **What is one spell?** SPEC.md doesn't say. Here a warm spell lasts until two days in a row have
  neither a high nor a low above normal, and a cold spell likewise. So one mild day doesn't split a
  heat wave, and neither do missing days.
- **Does a record need a complete history?** Here it doesn't: a record is the most extreme reading
  on file. Only "since", "in N years" and "of the year" need every day between.
- **Which year is the current one?** The year of the file's last temperature, and not the clock's,
  so a file always gives the same picture.

## Rules that must always hold
1. Tying a record is never called breaking it.
2. A leap day never shifts another date: March 1 is compared with, and drawn at, March 1.
3. "Warmest since" or "coldest since" is said only if every day between has a reading, and none of
   them was as warm or as cold.
4. One spell of weather earns at most one callout.
5. A callout never covers the weather or another callout, and never leaves the chart.
6. A missing rain reading never passes for a dry day.
