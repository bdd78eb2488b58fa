#!/usr/bin/env python3
"""Checks the built program's remarks against their station files, sharing none of its code."""
import re
from collections import Counter
from datetime import date
from itertools import cycle

from rain_model import rain_remarks, spell_of
from stations import DAY, HIGH, LOW, SVG, all_stations, dates, parse_date, rounded, whole_years

RECORDS = {"high": (HIGH, 1), "low": (LOW, -1), "cold high": (HIGH, -1), "warm low": (LOW, 1)}
SIDES = {1: "above", -1: "below"}


def degrees(value):
    return f"{value.normalize():f}°".replace("-", "−")


def check_streak(station, headline, detail, context):
    count, adjective = re.fullmatch(r"(\d+) (warm|cool) days in a row", headline).groups()
    sign = 1 if adjective == "warm" else -1
    first, last = (parse_date(end, station.year) for end in detail.split(" to "))
    departures = [station.departure(day, HIGH, sign) for day in dates(first, last)]
    assert int(count) == len(departures) >= 7
    assert all(station.is_beyond_normal(day, HIGH, sign) for day in dates(first, last))
    assert not any(station.is_beyond_normal(day, HIGH, sign) for day in (first - DAY, last + DAY))
    average = sum(departures) / len(departures)
    assert average >= 1
    assert context == f"Highs averaged {degrees(rounded(average, '0.1'))} {SIDES[sign]} normal"
    return "streak" if first.year == last.year else "streak from last year", last, sign


def check_words(station, headline, detail, context):
    """Returns the remark's kind, a date that it's about and its side, once it has been found true."""
    if " in a row" in headline:
        return check_streak(station, headline, detail, context)

    record = re.fullmatch(r"(Daily|All-time) record (.*) (broken|tied)", headline)
    if record:
        gauge, sign = RECORDS[record[2]]
    else:
        gauge, sign = HIGH if " day " in headline else LOW, 1 if headline.startswith("Warmest") else -1

    day, readings = parse_date(detail.split(":")[0], station.year), station.readings[gauge]
    value = readings[day]
    assert detail.endswith(f": {'high' if gauge == HIGH else 'low'} of {degrees(value)}")
    assert station.is_beyond_normal(day, gauge, sign)

    if record:
        rivals = [past for past in readings if past < day]
        if record[1] == "Daily":
            rivals = [past for past in rivals if (past.month, past.day) == (day.month, day.day)]
        holder = max(rivals, key=lambda past: (sign * readings[past], past))
        best = readings[holder]
        assert sign * value > sign * best if record[3] == "broken" else value == best
        when = f"in {holder.year}" if record[1] == "Daily" else f"on {holder:%b} {holder.day}, {holder.year}"
        assert context == f"{'Matches' if value == best else 'Beats'} {degrees(best)} {when}"
        return f"{record[1]} {record[3]}", day, sign

    if years := re.search(r"in (\d+) years", headline):
        since = parse_date(context.removeprefix(f"Last as {'warm' if sign == 1 else 'cold'} on "), None)
        assert sign * readings[since] >= sign * value
        assert int(years[1]) == whole_years(since, day)
        kind, rivals = "since", dates(since + DAY, day)
    elif years := re.search(r"in at least (\d+) years", headline):
        first = parse_date(context.removeprefix("Readings complete since "), None)
        assert first - DAY not in readings and min(readings) < first
        assert int(years[1]) == whole_years(first, day) >= 2
        kind, rivals = "at least", dates(first, day)
    else:
        is_over = station.through == date(station.year, 12, 31)
        assert headline.endswith(f" of {station.year}" if is_over else f" of {station.year} so far")
        assert context == f"{degrees(rounded(station.departure(day, gauge, sign), '0.1'))} {SIDES[sign]} normal"
        kind, rivals = "of the year" if is_over else "so far", dates(date(station.year, 1, 1), station.through)
    assert all(sign * readings[past] < sign * value for past in rivals if past != day)
    return kind, day, sign


def is_quiet(station, day, sign):
    """Each thermometer that was read in the past week has to be read, and not beyond normal."""
    gauges = [gauge for gauge in (HIGH, LOW) if station.readings[gauge].keys() & dates(day - 7 * DAY, day)]
    return gauges and all(day in station.readings[gauge] and not station.is_beyond_normal(day, gauge, sign) for gauge in gauges)


def check_spells(station, remarks):
    """Two remarks on one side need two quiet days in a row between them."""
    for sign in SIDES:
        days = sorted(day for _, day, side in remarks if side == sign)
        for earlier, later in zip(days, days[1:]):
            quiet = [is_quiet(station, day, sign) for day in dates(earlier, later)]
            assert any(map(all, zip(quiet, quiet[1:]))), (earlier, later)


def check_script(station, script, rain):
    """Returns the remarks, once each has been found true and the only one about its spell and its date."""
    remarks = []
    for line in script:
        print(f"{station.name}: {line}")
        remarks.append(rain.get(line) or check_words(station, *line.rstrip(".").split(". ")))
    check_spells(station, remarks)
    spells = [spell_of(station, rain[line]) for line in script if line in rain]
    assert len(set(spells)) == len(spells)

    # A streak's words don't give its date.
    days = [day for kind, day, _ in remarks if "streak" not in kind]
    assert len(set(days)) == len(days)
    return remarks


def rank(remark):
    return 2 if remark.kind == "All-time rain" else 1 if "monthly" in remark.kind else 0


def check_rain_alone(station, rain):
    """Every spell that has a remark gets one, and that's an all-time record or else a monthly one if it has any."""
    best = {spell_of(station, remark): rank(remark) for remark in sorted(rain.values(), key=rank)}
    chosen = [rain[line] for line in station.script("--callouts", "999", "--about", "rain")]
    assert len(chosen) == len(best) and {spell_of(station, remark): rank(remark) for remark in chosen} == best
    assert [*map(rank, chosen)] == sorted(best.values(), reverse=True)


def is_recent(station, line, days):
    """This goes by the last date in the remark's words, as a viewer would."""
    last = line.split(". ")[1].split(":")[0].split(" to ")[-1]
    return (station.through - parse_date(last, station.year)).days < days


def check_recent(station, days, usual, rain):
    """The script opens with a recent remark if one is known, and goes on with the usual ones. Returns the script."""
    script = station.script("--callouts", "999", "--recent", str(days))
    check_script(station, script, rain)
    if script and is_recent(station, script[0], days):
        assert script[1:] == [line for line in usual if line in script[1:]]

        # Only the lead's spell and its day can lose a callout.
        assert len(script) >= len(usual) - 1
    else:
        assert script == usual and not any(is_recent(station, line, days) for line in [*usual, *rain])

    # The model has every remark about rain, so it knows exactly which of those could lead.
    fresh = [line for line in rain if is_recent(station, line, days)]
    lead = station.script("--callouts", "1", "--recent", str(days), "--about", "rain")
    if fresh:
        assert len(lead) == 1 and lead[0] in fresh and rank(rain[lead[0]]) == max(rank(rain[line]) for line in fresh)
    else:
        assert lead == station.script("--callouts", "1", "--about", "rain")
    return script


def cards_of(picture):
    return sorted(" ".join(f"{words.text}." for words in card.iter(SVG + "text")) for card in picture.iter(SVG + "g"))


kinds, leads = Counter(), Counter()
for days, station in zip(cycle([1, 7, 14, 30, 400]), all_stations()):
    rain, script = rain_remarks(station), station.script("--callouts", "999")
    remarks = check_script(station, script, rain)
    remarks += check_script(station, station.script("--callouts", "999", "--about", "temperature"), {})
    check_rain_alone(station, rain)
    kinds.update(kind for kind, _, _ in remarks)

    assert station.script() == script[:6]
    assert cards_of(station.picture()) == sorted(script[:6])

    led = check_recent(station, days, script, rain)
    assert cards_of(station.picture("--recent", str(days))) == sorted(led[:6])
    leads["usual" if led == script else "moved up" if led[0] in script else "new"] += 1

records = {f"{scope} {verb}" for scope in ("Daily", "All-time") for verb in ("broken", "tied")}
about_rain = {"All-time rain", "Daily rain", "wettest", "wettest at least", "monthly", "monthly at least", "dry", "dry at least"}
assert set(kinds) == records | about_rain | {"streak", "streak from last year", "since", "at least", "of the year", "so far"}, kinds
assert set(leads) == {"usual", "moved up", "new"}, leads
