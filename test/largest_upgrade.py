#!/usr/bin/env python3
"""Fills the built server to its quotas, checks an upgrade, and enters it to see that the plan follows."""
from built_server import PLAN, call, timed_upgrade, with_server
from full_island import add_satellites_and_sites, add_surveys, rng, short_by, works


def check_upgrade(alternatives, surveys):
    offers = {s["id"]: {"satellite_id": s["id"], "price": rng.randrange(100, 700), "max_mbps": 10} for s in alternatives}
    today = call("GET", PLAN)

    # The limit is 30 s for a release, and the gate's build takes twice as long.
    upgrade = timed_upgrade(list(offers.values()), limit=60)
    assert upgrade["jobs"] and upgrade["purchases"]
    assert upgrade["cost"] == sum(item["cost"] for item in upgrade["jobs"] + upgrade["purchases"])

    by_id = {satellite["id"]: satellite for satellite in alternatives}
    places = [{e["site"]["id"]: e["outcome"].get("satellite_id") for e in p["sites"]} for p in (today, upgrade["plan"])]
    assert [id is not None for id in places[1].values()] > [id is not None for id in places[0].values()]
    assert [dark["site"]["id"] for dark in upgrade["dark"]] == [site for site, id in places[1].items() if not id]
    assert [site["id"] for site in upgrade["displaced"]] == [s for s, id in places[0].items() if id and not places[1][s]]

    for job in upgrade["jobs"]:
        id, gain = job["site"]["id"], job.get("short_by", 0)
        assert gain == (short_by(surveys[id], job["satellite"]) or 0) <= 10, job
        assert job["cost"] == 300 * ("band" in job) + 1000 * (gain > 0), job
        assert not works(surveys[id], by_id[places[1][id]]), job
        surveys[id] = {
            "bands": surveys[id]["bands"] + ([job["band"]] if "band" in job else []),
            "horizon": [{**arc, "elevation": max(arc["elevation"] - gain, 0)} for arc in surveys[id]["horizon"]],
        }
        call("PUT", f"/sites/{id}/survey", surveys[id])

    for purchase in upgrade["purchases"]:
        id, mbps = purchase["satellite"]["id"], purchase["mbps"]
        assert 1 <= mbps <= 10 and purchase["cost"] == mbps * offers[id]["price"], purchase
        call("PATCH", f"/satellites/{id}", {"spare_kbps": by_id[id]["spare_kbps"] + 1000 * mbps})

    assert call("GET", PLAN) == upgrade["plan"]


def main():
    satellites, sites = add_satellites_and_sites()
    surveys = add_surveys(sites)
    check_upgrade(satellites[1:], surveys)


with_server(main)
