#!/usr/bin/env python3
"""Fills the built server to its quotas, and checks its plans by working each rule out again."""
from concurrent.futures import ThreadPoolExecutor

from built_server import MARGIN, PLAN, SATELLITES, SITES, call, timed_plan, with_server
from full_island import PRIORITIES, add_satellites_and_sites, add_surveys, new_satellite, new_site, short_by, works


def check_plan(alternatives, sites, surveys):
    plan = timed_plan()
    in_order = sorted(sites, key=lambda site: (PRIORITIES.index(site["priority"]), site["id"]))
    assert [entry["site"] for entry in plan["sites"]] == in_order

    room = {satellite["id"]: satellite["spare_kbps"] for satellite in alternatives}
    lists = {need: [] for need in ["visit", "part", "mast", "capacity"]}
    by_id = {satellite["id"]: satellite for satellite in alternatives}
    for entry in plan["sites"]:
        site, outcome = entry["site"], entry["outcome"]
        open_to_it = [
            satellite["id"]
            for satellite in alternatives
            if works(surveys[site["id"]], satellite) and room[satellite["id"]] >= site["needed_kbps"]
        ]
        if outcome["status"] == "assigned":
            assert outcome["satellite_id"] in open_to_it, entry
            room[outcome["satellite_id"]] -= site["needed_kbps"]
        else:
            assert outcome["needs"] and not open_to_it, entry
            assert sorted(p["satellite_id"] for p in outcome["prospects"]) == list(by_id), entry
            for prospect in outcome["prospects"]:
                expected = short_by(surveys[site["id"]], by_id[prospect["satellite_id"]])
                assert prospect.get("short_by") == expected, entry

            easiest = outcome["prospects"][0]
            for need in easiest["needs"]:
                lists[need].append((site, by_id[easiest["satellite_id"]], easiest.get("short_by")))

    work = call("GET", f"/satellites/1/work?margin={MARGIN}")
    for need, jobs in lists.items():
        assert [(job["site"], job["satellite"], job.get("short_by")) for job in work[need]] == jobs, need
    return sum(entry["outcome"]["status"] == "assigned" for entry in plan["sites"])


def check_capacity_of_one_size(alternatives, surveys, kbps):
    """A site fits on a satellite if a chain of moves leads from it to one that has a free seat."""
    seats = {satellite["id"]: satellite["spare_kbps"] // kbps for satellite in alternatives}
    ways_off = {id: set() for id in seats}
    fits_by_moving = 0
    for entry in call("GET", PLAN)["sites"]:
        survey, outcome = surveys[entry["site"]["id"]], entry["outcome"]
        if outcome["status"] == "assigned":
            seats[outcome["satellite_id"]] -= 1
            ways_off[outcome["satellite_id"]] |= {s["id"] for s in alternatives if works(survey, s)}
            continue

        fits = {id for id in seats if seats[id] > 0}
        while more := {id for id in seats.keys() - fits if ways_off[id] & fits}:
            fits |= more
            fits_by_moving += len(more)
        assert {p["satellite_id"] for p in outcome["prospects"] if "capacity" not in p["needs"]} == fits, entry
    assert fits_by_moving > 0


def main():
    satellites, sites = add_satellites_and_sites()
    assert call("POST", "/satellites", new_satellite(SATELLITES), 409)["code"] == "over_quota"
    assert call("POST", "/sites", new_site(SITES), 409)["code"] == "over_quota"

    surveys = add_surveys(sites)
    alternatives = satellites[1:]
    assert 0 < check_plan(alternatives, sites, surveys) < SITES

    # Installers who ask at once all get the same plan.
    with ThreadPoolExecutor(4) as installers:
        plans = list(installers.map(lambda _: call("GET", PLAN), range(4)))
    assert all(plan == plans[0] for plan in plans)

    # Where all sites need the same bandwidth, capacity is listed exactly, even at this size.
    sites = [call("PATCH", f"/sites/{site['id']}", {"needed_kbps": 5000}) for site in sites]
    assert 0 < check_plan(alternatives, sites, surveys) < SITES
    check_capacity_of_one_size(alternatives, surveys, 5000)

    # With no room at all, every site has a reason for every satellite, which is the largest reply.
    alternatives = [call("PATCH", f"/satellites/{s['id']}", {"spare_kbps": 0}) for s in alternatives]
    assert check_plan(alternatives, sites, surveys) == 0


with_server(main)
