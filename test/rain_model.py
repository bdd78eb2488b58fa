"""Works out every remark about rain from NOTES.md's words, slowly. This shares no code with the program."""
import calendar
from collections import namedtuple
from datetime import date
from decimal import Decimal
from itertools import groupby

from stations import DAY, RAIN, dates, days_of, whole_years

Remark = namedtuple("Remark", "kind day side")


def amount(station, depth):
    if station.units == "metric":
        return f"{depth.normalize():f} mm"
    return f"{depth:.2f} inches" if depth == round(depth, 2) else f"{depth:.3f} inches"


def short(day):
    return f"{day:%b} {day.day}"


def long(day):
    return f"{short(day)}, {day.year}"


def is_enough(station, depth):
    return depth >= {"us": Decimal("0.25"), "metric": 6}[station.units]


def record_line(station, name, detail, depth, record, when):
    verb, opening = ("tied", "Matches") if depth == record else ("broken", "Beats")
    return f"{name} rain record {verb}. {detail}. {opening} {amount(station, record)} {when}."


def day_remarks(station, day):
    rain = station.readings[RAIN]
    depth, earlier = rain[day], [past for past in rain if past < day]
    detail = f"{short(day)}: {amount(station, depth)}"
    has_fallen = any(rain[later] > depth for later in dates(day, station.through) if later in rain)
    same_dates = [past for past in earlier if (past.month, past.day) == (day.month, day.day)]
    for name, rivals, needed in ("All-time", [] if has_fallen else earlier, 1825), ("Daily", same_dates, 5):
        if len(rivals) >= needed:
            record, holder = max((rain[past], past) for past in rivals)
            if depth >= record:
                when = f"in {holder.year}" if name == "Daily" else f"on {long(holder)}"
                yield record_line(station, name, detail, depth, record, when), f"{name} rain"

    last = max((past for past in earlier if rain[past] >= depth), default=None)
    if last and whole_years(last, day) >= 2 and all(past in rain for past in dates(last, day)):
        yield f"Wettest day in {whole_years(last, day)} years. {detail}. Last as wet on {long(last)}.", "wettest"

    gap = max((past for past in dates(min(rain), day) if past not in rain), default=None)
    if gap and (last is None or last < gap) and (years := whole_years(gap + DAY, day)) >= 2:
        yield f"Wettest day in at least {years} years. {detail}. Readings complete since {long(gap + DAY)}.", "wettest at least"


def month_remarks(station, month):
    rain = station.readings[RAIN]

    def total(days):
        return sum(rain[day] for day in days if day in rain)

    def is_complete(days):
        return all(day in rain for day in days)

    past = [days_of(year, month) for year in sorted({day.year for day in rain if day.month == month}) if year < station.year]
    days = [day for day in days_of(station.year, month) if day <= station.through]
    if sum(map(is_complete, past)) < 5 or not is_enough(station, total(days)):
        return
    record = max(map(total, past))
    holders = [other for other in past if total(other) == record]
    if all(map(is_complete, holders)) and (total(days) > record or total(days) == record and is_complete(days)):
        detail = f"{short(days[0])} to {short(days[-1])}: {'' if is_complete(days) else 'at least '}{amount(station, total(days))}"
        line = record_line(station, calendar.month_name[month], detail, total(days), record, f"in {holders[-1][0].year}")
        yield line, Remark("monthly" if is_complete(days) else "monthly at least", max(days, key=lambda day: rain.get(day, 0)), "wet")


def dry_remarks(station):
    rain = station.readings[RAIN]
    days = dates(min(rain, default=station.through) - DAY, station.through)
    runs = [(sky, [*run]) for sky, run in groupby(days, lambda day: "gap" if day not in rain else "wet" if rain[day] else "dry")]
    for index, (sky, run) in enumerate(runs):
        if sky != "dry" or len(run) < 10 or run[-1].year != station.year:
            continue
        stop = max(n for n, (sky, other) in enumerate(runs[:index]) if sky == "gap" or sky == "dry" and len(other) >= len(run))
        is_gap = runs[stop][0] == "gap"
        since = next((other[0] for sky, other in runs[stop:index] if sky == "wet"), None) if is_gap else runs[stop][1][-1]
        if since and whole_years(since, run[-1]) >= 2:
            first = short(run[0]) if run[0].year == station.year else long(run[0])
            years = f"{'at least ' if is_gap else ''}{whole_years(since, run[-1])} years"
            line = f"{len(run)} dry days in a row. {first} to {short(run[-1])}. Longest in {years}."
            yield line, Remark("dry at least" if is_gap else "dry", run[-1], "dry")


def rain_remarks(station):
    """Returns each line that the script could have about rain, with what it's about."""
    found = dict(dry_remarks(station))
    for month in range(1, 13):
        found.update(month_remarks(station, month))
    for day in dates(date(station.year, 1, 1), station.through):
        if is_enough(station, station.readings[RAIN].get(day, 0)):
            found.update((line, Remark(kind, day, "wet")) for line, kind in day_remarks(station, day))
    return found


def spell_of(station, remark):
    """A wet spell goes by how many pairs of dry days came before it this year."""
    if remark.side == "dry":
        return remark.day
    rain = station.readings[RAIN]
    return sum(rain.get(day) == rain.get(day - DAY) == 0 for day in dates(date(station.year, 1, 1), remark.day))
