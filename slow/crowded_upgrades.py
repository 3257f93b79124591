#!/usr/bin/env python3
"""Times upgrades on the islands whose plans are slowest. It takes over a minute, so the gate leaves it out.

    stet build && DATA=$(mktemp -d) PROGRAM=tmp/main PORT=8090 kit/bin/with-database slow/crowded_upgrades.py
"""
import pathlib
import sys

sys.path.insert(0, str(pathlib.Path(__file__).parent.parent / "test"))

from built_server import call, timed_upgrade, with_server
from crowded import add_alternatives_and_sites, crowded_island, enter_island


def main():
    alternatives, sites = add_alternatives_and_sites()

    # With fewer homes there are more hotels, and each of those takes a long search.
    for homes in [150, 500, 750]:
        enter_island(alternatives, sites, *crowded_island(full=45, homes=homes, chain=2, hotel_choices=[45]))
        survey_path = f"/sites/{sites[0]['id']}/survey"
        call("PUT", survey_path, {**call("GET", survey_path), "bands": ["c"]})

        assert [job["site"]["id"] for job in timed_upgrade([], limit=30)["jobs"]] == [sites[0]["id"]]
        offers = [{"satellite_id": satellite["id"], "price": 400, "max_mbps": 3} for satellite in alternatives]
        assert timed_upgrade(offers, limit=30)["purchases"]


with_server(main)
