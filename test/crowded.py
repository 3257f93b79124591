#!/usr/bin/env python3
"""Times the built server's plans on islands that are at the quotas, and make its searches long."""
import random
from concurrent.futures import ThreadPoolExecutor

from built_server import SATELLITES, SITES, call, timed_plan, with_server

rng = random.Random(1)


def crowded_island(full, homes, chain, hotel_choices):
    """Returns each alternative's spare kbps, and each site's kbps and the alternatives that it sees.

    The first `full` satellites have no room. The homes on the next one see all of those, but can
    only leave by a chain of moves. Even with all of them gone, there's too little room for a hotel.
    """
    spare = [10] * full + [10 * homes] * (chain + 1)
    demands = [(10, range(full))] * full
    for at in range(full, full + chain):
        demands += [(10, [*range(full), at, at + 1])] * homes
        # This much more room draws the homes here, and then one site takes it.
        extra = 10**6 * (SATELLITES - at)
        spare[at] += extra
        demands.append((extra, [at]))

    demands += [(10 * homes + 5, hotel_choices)] * (SITES - len(demands))
    return spare + [10**6] * (SATELLITES - 1 - len(spare)), demands


def enter_island(alternatives, sites, spare, demands):
    for at, (satellite, kbps) in enumerate(zip(alternatives, spare, strict=True)):
        call("PATCH", f"/satellites/{satellite['id']}", {"azimuth": 5 * at, "spare_kbps": kbps})

    def enter(site, demand):
        kbps, choices = demand
        call("PATCH", f"/sites/{site['id']}", {"needed_kbps": kbps})
        horizon = [{"from": 5 * at, "to": 5 * at + 1, "elevation": 0} for at in choices]
        call("PUT", f"/sites/{site['id']}/survey", {"bands": ["ku"], "horizon": horizon})

    with ThreadPoolExecutor(4) as crew:
        list(crew.map(enter, sites, demands))


def check_crowded_island(alternatives, sites, **shape):
    spare, demands = crowded_island(**shape)
    enter_island(alternatives, sites, spare, demands)
    hotel = demands[-1]
    are_assigned = [entry["outcome"]["status"] == "assigned" for entry in timed_plan()["sites"]]
    assert are_assigned == [demand != hotel for demand in demands], shape


def add_alternatives_and_sites():
    satellite = {"bands": ["ku"], "azimuth": 0, "elevation": 30, "spare_kbps": 0}
    site = {"satellite_id": 1, "priority": "normal", "needed_kbps": 1}
    alternatives = [call("POST", "/satellites", {**satellite, "name": f"{n}"}, 201) for n in range(SATELLITES)][1:]
    return alternatives, [call("POST", "/sites", {**site, "name": f"{n}"}, 201) for n in range(SITES)]


def main():
    alternatives, sites = add_alternatives_and_sites()
    check_crowded_island(alternatives, sites, full=45, homes=500, chain=2, hotel_choices=[45])
    check_crowded_island(alternatives, sites, full=45, homes=150, chain=2, hotel_choices=[45])

    # However long the searches are, the plan comes in time, whether they're made to place a site on
    # one satellite or on several, or to find what it would need.
    for choice_count in [0, 1, 20]:
        full, chain = rng.randrange(20, 40), rng.randrange(2, 8)
        homes = rng.randrange(900, 1500) // chain
        choices = [full, *rng.sample(range(full), full)][:choice_count]
        check_crowded_island(alternatives, sites, full=full, homes=homes, chain=chain, hotel_choices=choices)


if __name__ == "__main__":
    with_server(main)
