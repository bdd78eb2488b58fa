"""Stations for the scripts to chart, and what's true of them. This shares no code with the program."""
import calendar
import cmath
import math
import os
import random
import subprocess
from collections import namedtuple
from datetime import date, datetime, timedelta
from decimal import ROUND_HALF_UP, Decimal
from xml.etree import ElementTree

SVG = "{http://www.w3.org/2000/svg}"
HIGH, LOW, RAIN = 0, 1, 2
DAY = timedelta(1)


def run(*arguments, text=""):
    command = [os.environ["PROGRAM"], *arguments]
    return subprocess.run(command, input=text, capture_output=True, check=True, encoding="utf-8").stdout


def dates(first, last):
    return [first + timedelta(n) for n in range((last - first).days + 1)]


def days_of(year, month):
    return [date(year, month, day + 1) for day in range(calendar.monthrange(year, month)[1])]


def whole_years(since, day):
    return day.year - since.year - ((day.month, day.day) < (since.month, since.day))


def parse_date(text, year):
    return datetime.strptime(text if "," in text else f"{text}, {year}", "%b %d, %Y").date()


def rounded(value, step):
    return Decimal(value).quantize(Decimal(step), ROUND_HALF_UP)


# The picture has a column for each date of a leap year.
COLUMNS = [(day.month, day.day) for day in dates(date(2000, 1, 1), date(2000, 12, 31))]
COLUMN_OF = {month_and_day: column for column, month_and_day in enumerate(COLUMNS)}


def column_of(day):
    return COLUMN_OF[day.month, day.day]


class Station:
    def __init__(self, name, rows, through, units="us", normal_years=None):
        self.name, self.through, self.year, self.units = name, through, through.year, units
        self.text = "\n".join(["date,high,low,rain", *rows])
        self.options = ["chart", "-", "--through", str(through), "--units", units]
        if normal_years:
            self.options += ["--normals", "{}-{}".format(*normal_years)]

        # Readings after `through` are in the file, and nothing may depend on them.
        self.readings = [{}, {}, {}]
        for row in rows:
            day, *cells = row.split(",")
            for readings, cell in zip(self.readings, cells):
                if cell and date.fromisoformat(day) <= through:
                    readings[date.fromisoformat(day)] = Decimal(cell)

        self.record_years = self.years_on_file(1, self.year - 1)
        self.normal_years = self.years_on_file(*(normal_years or (self.year - 30, self.year - 1)))
        self.normals = [self.normal_curve(gauge) for gauge in (HIGH, LOW)]

    def years_on_file(self, first, last):
        """Returns the first and the last of these years that have a temperature."""
        years = {day.year for gauge in (HIGH, LOW) for day in self.readings[gauge] if first <= day.year <= last}
        return min(years), max(years)

    def normal_curve(self, gauge):
        """Averages each date with a week on either side, and keeps four cycles a year of that."""
        pools = [[] for _ in COLUMNS]
        for day, value in self.readings[gauge].items():
            if self.normal_years[0] <= day.year <= self.normal_years[1]:
                for near in range(-7, 8):
                    pools[(column_of(day) + near) % 366].append(value)
        means = [float(sum(pool) / len(pool)) for pool in pools]
        waves = [[cmath.exp(1j * math.tau * cycles * n / 366) for n in range(366)] for cycles in range(-4, 5)]
        weights = [sum(mean / turn for mean, turn in zip(means, wave)) / 366 for wave in waves]
        return [rounded(sum(w * wave[n] for w, wave in zip(weights, waves)).real, "0.01") for n in range(366)]

    def departure(self, day, gauge, sign):
        """Returns how far a reading is past normal, exactly. A missing one isn't past it at all."""
        if day not in self.readings[gauge]:
            return 0
        return sign * (self.readings[gauge][day] - self.normals[gauge][column_of(day)])

    def is_beyond_normal(self, day, gauge, sign):
        return self.departure(day, gauge, sign) >= Decimal("0.05")

    def script(self, *options):
        return run(*self.options, "--script", *options, text=self.text).splitlines()

    def picture(self, *options):
        return ElementTree.fromstring(run(*self.options, *options, text=self.text))


def sample(seed):
    """Every other one of these loses a few days, which has to silence some remarks."""
    rng = random.Random(seed)
    rows = run("sample", "--seed", str(seed)).splitlines()[1:]
    rows = [row for row in rows if seed % 2 == 0 or rng.random() > 0.002]
    return Station(f"sample {seed}", rows, date(2024, 12, 31))


Climate = namedtuple("Climate", "name units step mean seasons noise wetness")
CLIMATES = [
    Climate("plains", "us", "0.01", 50, 25, 5, 0.4),
    Climate("tropics", "metric", "0.1", 27, 1, 0.6, 20),
    Climate("arctic", "metric", "0.1", -12, 20, 3, 2),
    Climate("southern desert", "us", "1", 70, -15, 3, 0),
]
LAST_DATES = ["2023-12-31", "2024-02-29", "2023-03-01", "2024-08-15", "2025-01-09", "2100-10-30", "2000-12-30"]


def invented(seed):
    """The seeds 0 to 27 pair every climate with every last date."""
    rng, climate = random.Random(seed), CLIMATES[seed % len(CLIMATES)]
    through = date.fromisoformat(LAST_DATES[seed % len(LAST_DATES)])
    first = date(through.year - rng.choice([4, 7, 12, 35]), rng.randint(1, 12), 1)
    gaps = [0, 0.001, 0.06][seed % 3]
    rows, air_mass = [], 0
    for day in dates(first, through + timedelta(40)):
        air_mass = 0.8 * air_mass + rng.gauss(0, climate.noise)
        mean = climate.mean - climate.seasons * math.cos(math.tau * column_of(day) / 366) + air_mass
        high, low = (rounded(mean + sign * rng.uniform(0, 3 * climate.noise), climate.step) for sign in (1, -1))
        rain = rounded(climate.wetness * max(0, rng.gauss(-0.5, 1)), "0.001")
        if rng.random() >= gaps:
            cells = ("" if rng.random() < gaps else str(cell + 0) for cell in (high, low, rain))
            rows.append(",".join([str(day), *cells]))
    rng.shuffle(rows)
    normal_years = (first.year + 1, first.year + 3) if seed % 5 == 0 else None
    return Station(f"{climate.name} {seed}", rows, through, climate.units, normal_years)


def interrupted(seed):
    """For two runs of years, this measured nothing or only rain. It may open in the middle of a year."""
    rng = random.Random(seed)
    closed = {*range(rng.randint(1970, 1994), rng.randint(1994, 2005)), *range(rng.randint(2018, 2024), 2024)}
    opened = str(date(1967, rng.randint(1, 12), 1))
    rows = []
    for row in run("sample", "--seed", str(seed)).splitlines()[1:]:
        day, _, _, rain = row.split(",")
        if day >= opened and int(day[:4]) not in closed:
            rows.append(row)
        elif seed % 2:
            rows.append(f"{day},,,{rain}")
    return Station(f"interrupted {seed}", rows, date(2024, 12, 31), normal_years=[None, (1991, 2020), (1961, 1990)][seed % 3])


def rainy(seed):
    """This measured only rain at first. It comes in few sizes, so that there are ties, with long dry spells."""
    rng, through = random.Random(seed), date.fromisoformat(LAST_DATES[seed % len(LAST_DATES)])
    units, depths = [("us", ["0.249", "0.25", "1.125"]), ("metric", ["5.9", "6", "45.6"])][seed % 2]
    rows, gaps = [], [0, 0.002, 0.02][seed % 3]
    for day in dates(date(through.year - 8, rng.randint(1, 12), 1), through + timedelta(40)):
        is_wet = rng.random() < (0.1 if day.year == through.year and seed % 4 else 0.05)
        rain = "" if rng.random() < gaps else rng.choice(depths) if is_wet else "0"
        if is_wet and seed % 5 == 0 and day.year == through.year:
            rain = rng.choice([rain, str(rounded(Decimal(depths[2]) * Decimal(rng.uniform(1, 2)), "0.001"))])
        temperatures = f"{rng.randint(20, 30)},{rng.randint(5, 15)}" if day.year >= through.year - 3 else ","
        rows.append(f"{day},{temperatures},{rain}")
    return Station(f"rainy {seed}", rows, through, units)


def patchy(seed):
    """This lost the last earlier readings that matched the year's warmest day, coldest night and wettest day."""
    rows = [row.split(",") for row in run("sample", "--seed", str(seed)).splitlines()[1:]]
    for column, sign in (1, 1), (2, -1), (3, 1):
        best = max(sign * Decimal(row[column]) for row in rows if row[0].startswith("2024"))
        for row in [row for row in rows if row[0] < "2024" and sign * Decimal(row[column]) >= best][-1:]:
            row[column] = ""
    return Station(f"patchy {seed}", [*map(",".join, rows)], date(2024, 12, 31))


def late_gauge(seed):
    """This measured only temperatures at first. The last of them has no rain until after the last date shown."""
    opened = ["1967-12-31", "1968-01-01", "2014-05-02", "2024-03-01", "2024-08-16"][seed]
    rows = run("sample", "--seed", str(seed)).splitlines()[1:]
    rows = [row if row >= opened else row.rpartition(",")[0] + "," for row in rows]
    return Station(f"late gauge {seed}", rows, date(2024, 8, 15))


def all_stations():
    yield from map(sample, range(12))
    yield from map(invented, range(28))
    yield from map(interrupted, range(6))
    yield from map(rainy, range(21))
    yield from map(patchy, range(6))
    yield from map(late_gauge, range(5))
