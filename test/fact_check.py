#!/usr/bin/env python3
"""Checks the built program's pictures against their station files, sharing none of its code."""
import os
import random
import re
import subprocess
from collections import Counter
from datetime import date, datetime, timedelta
from xml.etree import ElementTree

SVG = "{http://www.w3.org/2000/svg}"
YEAR = 2024
HIGH, LOW = 0, 1
RECORDS = {"high": (HIGH, 1), "low": (LOW, -1), "cold high": (HIGH, -1), "warm low": (LOW, 1)}


def run(*arguments, text=""):
    command = [os.environ["PROGRAM"], *arguments]
    return subprocess.run(command, input=text, capture_output=True, check=True, encoding="utf-8").stdout


def parse_date(text):
    return datetime.strptime(text, "%b %d, %Y").date()


def check_words(days, headline, detail, context):
    """Returns the kind of remark, once it has been found true."""
    if " in a row" in headline:
        first, last = (parse_date(end if "," in end else f"{end}, {YEAR}") for end in detail.split(" to "))
        assert int(headline.split()[0]) == (last - first).days + 1
        assert all(first + timedelta(n) in days for n in range((last - first).days + 1))
        return "streak"

    day, gauge_name, value = re.fullmatch(r"(.*): (high|low) of (.*)°", detail).groups()
    day, value = parse_date(f"{day}, {YEAR}"), int(value.replace("−", "-"))
    assert days[day][HIGH if gauge_name == "high" else LOW] == value

    if record := re.fullmatch(r"(Daily|All-time) record (.*) (broken|tied)", headline):
        gauge, sign = RECORDS[record[2]]
        rivals = [past for past in days if past < day]
        if record[1] == "Daily":
            rivals = [past for past in rivals if (past.month, past.day) == (day.month, day.day)]
        best = max(sign * days[past][gauge] for past in rivals)
        assert sign * value > best if record[3] == "broken" else sign * value == best
        assert int(context.split()[1].replace("−", "-").rstrip("°")) == sign * best
        return record[3]

    sign = 1 if headline.startswith("Warmest") else -1
    gauge = HIGH if " day " in headline else LOW
    if years := re.search(r"in (\d+) years", headline):
        since = parse_date(context.split(" on ")[1])
        assert sign * days[since][gauge] >= sign * value
        assert int(years[1]) == YEAR - since.year - ((day.month, day.day) < (since.month, since.day))
        rivals = [since + timedelta(n) for n in range(1, (day - since).days)]
    else:
        rivals = [date(YEAR, 1, 1) + timedelta(n) for n in range(366)]
    assert all(sign * days[past][gauge] < sign * value for past in rivals if past != day)
    return "since" if years else "of the year"


def edges(rect):
    x, y, width, height = (int(rect.get(name)) for name in ("x", "y", "width", "height"))
    return x, y, x + width, y + height


def check_space(picture):
    rects = [(rect.get("class").split()[0], edges(rect)) for rect in picture.iter(SVG + "rect")]
    taken = [area for name, area in rects if name in ("bar", "rain", "card")]
    band = picture.find(SVG + "path[@class='record-range']").get("d")
    for left, top, bottom in re.findall(r"M(\d+) (\d+)h5V(\d+)", band):
        taken.append((int(left), int(top), int(left) + 5, int(bottom)))
    for left, top, right, bottom in (area for name, area in rects if name == "card"):
        covered = [a for a in taken if a[0] < right and left < a[2] and a[1] < bottom and top < a[3]]
        assert covered == [(left, top, right, bottom)]


kinds = Counter()
for seed in range(12):
    heading, *rows = run("sample", "--seed", str(seed)).splitlines()

    # Every other station loses a few days, which has to silence some remarks.
    rng = random.Random(seed)
    rows = [row for row in rows if seed % 2 == 0 or rng.random() > 0.002]
    days = {date.fromisoformat(row[:10]): [int(cell) for cell in row.split(",")[1:3]] for row in rows}
    options = ["chart", "-", "--through", f"{YEAR}-12-31"]
    text = "\n".join([heading, *rows])

    for line in run(*options, "--script", "--callouts", "99", text=text).splitlines():
        print(seed, line)
        kinds[check_words(days, *line.rstrip(".").split(". "))] += 1

    picture = ElementTree.fromstring(run(*options, text=text))
    check_space(picture)
    cards = [" ".join(f"{words.text}." for words in card.iter(SVG + "text")) for card in picture.iter(SVG + "g")]
    assert sorted(cards) == sorted(run(*options, "--script", text=text).splitlines())

assert set(kinds) == {"streak", "broken", "tied", "since", "of the year"}, kinds
