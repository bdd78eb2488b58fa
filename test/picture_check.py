#!/usr/bin/env python3
"""Reads the built program's pictures back, and checks each shape against the station's file."""
import calendar
import re
from collections import defaultdict
from datetime import date
from decimal import ROUND_DOWN, Decimal

from rain_model import rain_remarks
from stations import COLUMNS, HIGH, LOW, RAIN, SVG, all_stations, column_of, dates, days_of, parse_date, rounded

LEFT, TOP, RIGHT, BOTTOM = 130, 170, 1960, 870
COLUMN_WIDTH = 5
RAIN_TOP, GROUND = 986, 1100


def left_of(column):
    return LEFT + COLUMN_WIDTH * column


def number(text):
    return Decimal(text.replace("−", "-").rstrip("°"))


def edges(rect):
    x, y, width, height = (int(rect.get(name)) for name in ("x", "y", "width", "height"))
    return x, y, x + width, y + height


def with_class(picture, tag, *names):
    return [shape for shape in picture.iter(SVG + tag) if shape.get("class").split()[0] in names]


def rects(picture, name):
    return [edges(rect) for rect in with_class(picture, "rect", name)]


def points(path):
    return [(float(x), float(y)) for x, y in re.findall(r"[ML]([\d.]+) ([\d.]+)", path.get("d"))]


def record_steps(picture):
    [band] = with_class(picture, "path", "record-range")
    assert re.fullmatch(r"(M\d+ \d+h5V\d+h-5z)*", band.get("d"))
    return [tuple(map(int, step)) for step in re.findall(r"M(\d+) (\d+)h5V(\d+)", band.get("d"))]


def one_scale(marks):
    """Checks that one straight scale puts each (value, y) within half a pixel, and returns its slope."""
    marks = {(float(value), y) for value, y in marks}

    def error(slope):
        offsets = [y + slope * value for value, y in marks]
        return (max(offsets) - min(offsets)) / 2

    low, high = 0, 2000
    for _ in range(80):
        a, b = (2 * low + high) / 3, (low + 2 * high) / 3
        low, high = (low, b) if error(a) < error(b) else (a, high)
    assert error(low) < 0.500001, error(low)
    return low


def axis_marks(picture):
    lines = [points(line) for line in with_class(picture, "path", "grid")]
    levels = [y for (x, y), end in lines if (x, end) == (LEFT, (RIGHT, y))]
    labels = [label for label in with_class(picture, "text", "tick") if label.text.endswith("°")]
    assert len(labels) >= 2 and [int(label.get("y")) - 8 for label in labels] == levels

    starts = [left_of(column_of(date(2000, month, 1))) for month in range(1, 13)]
    assert lines[len(levels):] == [[(x, TOP), (x, BOTTOM)] for x in starts]
    months = with_class(picture, "text", "month")
    assert [label.text for label in months] == calendar.month_abbr[1:]
    assert all(left < int(label.get("x")) < right for left, label, right in zip(starts, months, starts[1:] + [RIGHT]))
    return [(number(label.text), y) for label, y in zip(labels, levels)]


def record_marks(station, picture):
    past = [defaultdict(list), defaultdict(list)]
    for gauge in (HIGH, LOW):
        for day, value in station.readings[gauge].items():
            if day.year < station.year:
                past[gauge][column_of(day)].append(value)
    columns = sorted(past[HIGH].keys() & past[LOW].keys())
    for column, (left, top, bottom) in zip(columns, record_steps(picture), strict=True):
        assert left == left_of(column)
        yield max(past[HIGH][column]), top
        yield min(past[LOW][column]), bottom


def normal_marks(station, picture):
    [band] = with_class(picture, "path", "normal-range")
    outline = [*enumerate(station.normals[HIGH]), *reversed([*enumerate(station.normals[LOW])])]
    for (column, value), (x, y) in zip(outline, points(band), strict=True):
        assert x == left_of(column) + COLUMN_WIDTH / 2
        yield value, y


def bar_spans(station, picture):
    """Pairs each bar, and each colored part of one, with the temperatures that it should run between."""
    expected = {"bar": [], "warm": [], "cold": []}
    for day in dates(date(station.year, 1, 1), station.through):
        values = [readings[day] for readings in station.readings[:RAIN] if day in readings]
        if values:
            column, high, low = column_of(day), max(values), min(values)
            normal_high, normal_low = (normals[column] for normals in station.normals)
            expected["bar"].append((column, high, low))
            if high > normal_high:
                expected["warm"].append((column, high, max(low, normal_high)))
            if low < normal_low:
                expected["cold"].append((column, min(high, normal_low), low))

    for name, spans in expected.items():
        drawn = [area for area in rects(picture, name) if area[1] >= TOP]  # The legend has a bar too.
        for (column, high, low), (left, top, right, bottom) in zip(spans, drawn, strict=True):
            assert (left, right) == (left_of(column) + 1, left_of(column + 1) - 1) and bottom - top >= 2
            yield high, low, top, bottom


def callouts(picture, *sides):
    """Pairs each card of these sides with its leader. The rain's cards come last, but its leaders needn't."""
    leaders = with_class(picture, "path", "leader")
    cards = [*picture.iter(SVG + "g")]
    leaders.sort(key=lambda leader: points(leader)[0][1] > BOTTOM)
    for card, leader in zip(cards, leaders, strict=True):
        if with_class(card, "rect", "card")[0].get("class") in [f"card {side}-edge" for side in sides]:
            yield card, leader


def callout_marks(station, picture):
    """Each card's leader ends at the reading that it's about, and a streak's days are shaded."""
    shaded = []
    for card, leader in callouts(picture, "warm", "cold"):
        headline, detail, _ = (words.text for words in card.iter(SVG + "text"))
        sign = -1 if re.search(r"Coldest|cool|cold high|record low", headline) else 1
        [anchor], [box] = with_class(card, "circle", "anchor"), with_class(card, "rect", "card")
        assert box.get("class") == ("card warm-edge" if sign == 1 else "card cold-edge")
        if " in a row" in headline:
            days = dates(*(parse_date(end, station.year) for end in detail.split(" to ")))
            days = [day for day in days if day.year == station.year]
            shaded += map(left_of, range(column_of(days[0]), column_of(days[-1]) + 1))
            day = max(days, key=lambda day: station.departure(day, HIGH, sign))
            value = station.readings[HIGH][day]
        else:
            day, value = parse_date(detail.split(":")[0], station.year), number(detail.split()[-1])

        x, y = int(anchor.get("cx")), int(anchor.get("cy"))
        left, top, right, bottom = edges(box)
        assert x == left_of(column_of(day)) + COLUMN_WIDTH // 2
        assert points(leader) == [(x, y), (min(max(x, left), right), min(max(y, top), bottom))]
        assert all(left < int(words.get("x")) < right and top < int(words.get("y")) < bottom for words in card.iter(SVG + "text"))
        yield value, y
    assert [area[0] for area in rects(picture, "streak")] == shaded


def check_temperatures(station, picture):
    spans = list(bar_spans(station, picture))
    weather = [*record_marks(station, picture), *normal_marks(station, picture)]
    weather += [(high, top) for high, _, top, _ in spans]
    weather += [(low, bottom) for _, low, top, bottom in spans if bottom - top > 2]
    slope = one_scale(weather + axis_marks(picture) + list(callout_marks(station, picture)))

    # A bar is never less than two pixels tall, so only a short one may be just that.
    assert all(slope * float(high - low) < 3 for high, low, top, bottom in spans if bottom - top == 2)
    heights = [y for _, y in weather]
    assert TOP <= min(heights) and max(heights) <= BOTTOM and max(heights) - min(heights) > (BOTTOM - TOP) / 2


def check_rain(station, picture):
    rain, step = station.readings[RAIN], "0.01" if station.units == "us" else "1"
    columns, normals, totals = [], [], []
    for month in range(1, 13):
        days, so_far = [day for day in days_of(station.year, month) if day <= station.through], Decimal(0)
        for day in days:
            so_far += rain.get(day, 0)
            columns.append((day, so_far))
        if days and all(day in rain for day in days):
            totals.append((month, str(rounded(so_far, step))))
        elif any(day in rain for day in days):
            totals.append((month, f"at least {so_far.quantize(Decimal(step), ROUND_DOWN)}"))
        elif days:
            totals.append((month, "no readings"))

        past = [days_of(year, month) for year in range(station.normal_years[0], station.normal_years[1] + 1)]
        complete = [sum(map(rain.get, days)) for days in past if all(day in rain for day in days)]
        if len(complete) >= len(past) / 3:
            normals.append((month, sum(complete) / len(complete)))

    def month_at(x):
        return COLUMNS[(int(x) - LEFT) // COLUMN_WIDTH][0]

    def labels(name):
        return [(month_at(label.get("x")), label.text) for label in with_class(picture, "text", name)]

    assert labels("rain-total") == totals
    assert labels("rain-key") == [(month, f"normal {rounded(depth, step)}") for month, depth in normals]

    marks = [(0, GROUND)]
    for (day, depth), rect in zip(columns, with_class(picture, "rect", "rain", "rain-missing"), strict=True):
        left, top, right, bottom = edges(rect)
        assert (left, right, bottom) == (left_of(column_of(day)), left + COLUMN_WIDTH, GROUND)
        assert rect.get("class") == ("rain" if day in rain else "rain-missing")
        marks.append((depth, top))
    for (month, depth), line in zip(normals, with_class(picture, "path", "rain-normal"), strict=True):
        (left, y), (right, other_y) = points(line)
        assert month_at(left) == month_at(right) == month and y == other_y
        marks.append((rounded(depth, "0.001"), y))

    # The deepest fills the panel, unless it's a desert.
    deepest = max(Decimal("0.1"), *(depth for depth, _ in marks))
    one_scale(marks + [(deepest, RAIN_TOP)])


def check_rain_callouts(station, picture):
    """Each ring is on its date in the rain panel, its leader reaches its card, and a dry spell's days are shaded."""
    remarks, shaded = rain_remarks(station), []
    tops = {left: top for left, top, _, _ in rects(picture, "rain") + rects(picture, "rain-missing")}
    for card, leader in callouts(picture, "wet", "dry"):
        lines = [words.text for words in card.iter(SVG + "text")]
        remark = remarks[". ".join(lines) + "."]
        [anchor], [box] = with_class(card, "circle", "anchor"), with_class(card, "rect", "card")
        assert box.get("class") == f"card {remark.side}-edge"

        column, (left, top, right, bottom) = left_of(column_of(remark.day)), edges(box)
        ring, *_, (x, y), end = points(leader)
        assert ring == (int(anchor.get("cx")), int(anchor.get("cy")))
        assert ring == (column + COLUMN_WIDTH // 2, max(tops[column], RAIN_TOP + 6))
        assert end == (min(max(x, left), right), min(max(y, top), bottom))
        if remark.side == "dry":
            first = max(parse_date(lines[1].split(" to ")[0], station.year), date(station.year, 1, 1))
            shaded.append((left_of(column_of(first)), column + COLUMN_WIDTH))
    assert [(left, right) for left, _, right, _ in rects(picture, "drought")] == shaded
    assert len([*callouts(picture, "warm", "cold", "wet", "dry")]) == len(rects(picture, "card"))


def check_space(picture):
    cards = rects(picture, "card")
    taken = cards + [area for name in ("bar", "warm", "cold", "streak", "rain") for area in rects(picture, name)]
    taken += [(left, top, left + COLUMN_WIDTH, bottom) for left, top, bottom in record_steps(picture)]
    outline = points(with_class(picture, "path", "normal-range")[0])
    taken += [(x - COLUMN_WIDTH, top, x + COLUMN_WIDTH, bottom) for (x, top), (_, bottom) in zip(outline[:366], outline[::-1])]
    for left, top, right, bottom in cards:
        assert LEFT <= left and right <= RIGHT and TOP <= top and bottom <= BOTTOM
        covered = [a for a in taken if a[0] < right and left < a[2] and a[1] < bottom and top < a[3]]
        assert covered == [(left, top, right, bottom)]


def check_headings(station, picture):
    scale, last = "°F" if station.units == "us" else "°C", station.through
    rain_from = min((day.year for day in station.readings[RAIN]), default=0)
    assert [words.text for words in with_class(picture, "text", "subtitle", "key")] == [
        f"Daily highs and lows in {scale}, through {last:%b} {last.day}, {last.year}",
        "Records, {}–{}".format(*station.record_years),
        "Normal, {}–{}".format(*station.normal_years),
        str(station.year),
        *([f"Rain readings from {rain_from}"] if rain_from > station.record_years[0] else []),
    ]


for station in all_stations():
    print(station.name)
    picture = station.picture()
    check_headings(station, picture)
    check_temperatures(station, picture)
    check_rain(station, picture)
    check_rain_callouts(station, picture)
    check_space(picture)
