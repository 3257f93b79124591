"""Starts and calls the built server, for the scripts in this folder."""
import http.client
import json
import os
import subprocess
import time

SITES, SATELLITES, MARGIN = 2000, 50, 5
PLAN = f"/satellites/1/plan?margin={MARGIN}"
TOKEN = "the admin's token for this script"


def call(method, path, body=None, status=200):
    connection = http.client.HTTPConnection("127.0.0.1", int(os.environ["PORT"]), timeout=120)
    headers = {"authorization": f"Bearer {TOKEN}", "content-type": "application/json"}
    connection.request(method, path, body and json.dumps(body), headers)
    reply = connection.getresponse()
    text = reply.read()
    connection.close()
    assert reply.status == status, (method, path, reply.status, text[:300])
    return json.loads(text)


def wait_for_server():
    for _ in range(300):
        try:
            return call("GET", "/satellites")
        except ConnectionError:
            time.sleep(0.1)
    raise SystemExit("the server didn't start")


def timed_plan():
    began = time.monotonic()
    plan = call("GET", PLAN)
    seconds = time.monotonic() - began
    print(f"a plan took {seconds:.1f} s")
    # It should take only a few, but this may be a slow machine.
    assert seconds < 15, f"a plan took {seconds:.0f} s"
    return plan


def timed_upgrade(offers, limit):
    form = {"margin": MARGIN, "cover": "normal", "part_cost": 300, "mast_cost": 1000, "max_short_by": 10}
    began = time.monotonic()
    upgrade = call("POST", "/satellites/1/upgrade", {**form, "offers": offers})
    seconds = time.monotonic() - began
    print(f"an upgrade took {seconds:.1f} s, for {len(upgrade['jobs'])} jobs and a cost of {upgrade['cost']}")
    assert seconds < limit, f"an upgrade took {seconds:.0f} s"
    return upgrade


def timed_move(site_id, satellite_id, status=200, **fields):
    began = time.monotonic()
    reply = call("POST", f"/sites/{site_id}/move", {"satellite_id": satellite_id, "margin": MARGIN, **fields}, status)
    print(f"a move took {time.monotonic() - began:.1f} s, and got {status}")
    return reply


def with_server(script):
    server = subprocess.Popen([os.environ["PROGRAM"]], env={**os.environ, "ADMIN_TOKEN": TOKEN})
    try:
        wait_for_server()
        script()
    finally:
        server.terminate()
        server.wait()
