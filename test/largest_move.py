#!/usr/bin/env python3
"""Fills the built server to its quotas, and moves the sites that have the most others ahead of them."""
from concurrent.futures import ThreadPoolExecutor

from built_server import PLAN, call, timed_move, with_server
from full_island import BANDS, add_satellites_and_sites, add_surveys

OPEN_SKY = {"bands": BANDS, "horizon": [{"from": 0, "to": 360, "elevation": 0}]}


def spares():
    return {satellite["id"]: satellite["spare_kbps"] for satellite in call("GET", "/satellites")["items"]}


def assignments():
    entries = call("GET", PLAN)["sites"]
    return [(e["site"], e["outcome"]["satellite_id"]) for e in entries if e["outcome"]["status"] == "assigned"]


def main():
    satellites, sites = add_satellites_and_sites()
    add_surveys(sites)

    # The plan's last site asks for all of one satellite.
    hotel, wanted = sites[-1]["id"], satellites[1]
    call("PATCH", f"/sites/{hotel}", {"priority": "normal", "needed_kbps": wanted["spare_kbps"]})
    call("PUT", f"/sites/{hotel}/survey", OPEN_SKY)
    expected = spares()
    assert timed_move(hotel, wanted["id"], 409)["code"] == "priority"
    assert spares() == expected

    # Engineers make the plan's first three moves at once.
    moves = assignments()[:3]
    with ThreadPoolExecutor(3) as engineers:
        list(engineers.map(lambda move: timed_move(move[0]["id"], move[1]), moves))
    for site, satellite_id in moves:
        expected[1] += site["needed_kbps"]
        expected[satellite_id] -= site["needed_kbps"]
    assert spares() == expected

    # With room for everyone that can use the satellite, the last site may move too.
    call("PATCH", f"/satellites/{wanted['id']}", {"spare_kbps": 10**8})
    served = [site for site, _ in assignments() if site["id"] != hotel]
    assert timed_move(hotel, wanted["id"])["to"]["spare_kbps"] == 10**8 - wanted["spare_kbps"]
    assert [site for site, _ in assignments()] == served

    # From there it can't take all of another satellite, since the room that it frees is out of sight.
    call("PATCH", f"/satellites/{wanted['id']}", {"elevation": 0})
    call("PATCH", "/satellites/3", {"spare_kbps": wanted["spare_kbps"]})
    assert timed_move(hotel, 3, 409, failed_id=1)["code"] == "priority"
    assert timed_move(hotel, 1, failed_id=1)["site"]["satellite_id"] == 1


with_server(main)
