"""Draws an island that's at the quotas, and enters it in the built server."""
import random

from built_server import MARGIN, SATELLITES, SITES, call

ARCS = 720
PRIORITIES = ["critical", "high", "normal"]
BANDS = ["l", "s", "c", "x", "ku", "ka"]
rng = random.Random(1)


def new_satellite(number):
    return {
        "name": f"Satellite {number}",
        "bands": rng.sample(BANDS, 4),
        "azimuth": [0, 360, 359.75, 0.25][number] if number < 4 else rng.randrange(1440) / 4,
        "elevation": rng.randrange(20, 60),
        "spare_kbps": rng.randrange(50_000, 100_000),
    }


def new_site(number):
    return {
        "name": f"Site {number} ".ljust(100, "\u0101"),
        "satellite_id": 1,
        "priority": rng.choice(PRIORITIES),
        "needed_kbps": rng.randrange(1000, 4000),
    }


def new_survey():
    """Arc n is centred on n / 2 degrees, so the first spans north."""
    lowest = rng.choice([0, 0, 0, 20, 56])
    horizon = [
        {"from": (n / 2 - 0.25) % 360, "to": n / 2 + 0.25, "elevation": lowest + rng.randrange(120) / 4}
        for n in range(ARCS)
    ]
    return {"bands": rng.sample(BANDS, 2), "horizon": horizon}


def add_satellites_and_sites():
    satellites = [call("POST", "/satellites", new_satellite(n), 201) for n in range(SATELLITES)]
    sites = [call("POST", "/sites", new_site(n), 201) for n in range(SITES)]
    return satellites, sites


def add_surveys(sites):
    """Returns each site's survey, by its id."""
    # The sites take turns with a few surveys, which keeps this script's own memory small.
    pool = [new_survey() for _ in range(200)]
    surveys = {site["id"]: pool[site["id"] % len(pool)] for site in sites}
    for id, survey in surveys.items():
        call("PUT", f"/sites/{id}/survey", survey)
    return surveys


def short_by(survey, satellite):
    """Every angle here is in quarters of a degree, so floats are exact."""
    quarter = round(satellite["azimuth"] * 4)
    in_line = [survey["horizon"][n % ARCS] for n in (quarter // 2, (quarter + 1) // 2)]
    degrees = max(arc["elevation"] for arc in in_line) + MARGIN - satellite["elevation"]
    return degrees if degrees > 0 else None


def works(survey, satellite):
    return short_by(survey, satellite) is None and bool(set(survey["bands"]) & set(satellite["bands"]))
