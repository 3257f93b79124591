# Backup satellites for villages

An HTTP service on Postgres that plans for the day an island's main satellite fails. Installers record each dish's bands and horizon, and engineers enter satellites and say what each site needs. The plan gives every affected site another satellite or a reason, with priority sites first. NOTES.md has the open questions and the finer rules.

## Running it

Postgres 14 or later has to be installed.

    export ADMIN_TOKEN=$(openssl rand -hex 16)
    stet run        # serves http://127.0.0.1:8080, on a development database
    stet release    # writes a release to out/, which uses the Postgres in DATABASE_URL

`HOST` and `PORT` say where it listens, and `HOSTS` lists the names that it answers to. In another shell with the same token:

    api() { curl -s -H "Authorization: Bearer $ADMIN_TOKEN" "127.0.0.1:8080$@"; echo; }
    api /satellites --json '{"name": "Main", "bands": ["ku"], "azimuth": 80, "elevation": 60, "spare_kbps": 0}'
    api /satellites --json '{"name": "North", "bands": ["ku"], "azimuth": 355, "elevation": 30, "spare_kbps": 5000}'
    api /sites --json '{"name": "Clinic", "satellite_id": 1, "priority": "critical", "needed_kbps": 2000}'
    api /sites/1/survey -X PUT --json '{"bands": ["ku"], "horizon": [
      {"from": 340, "to": 20, "elevation": 27.5}, {"from": 20, "to": 340, "elevation": 0}]}'
    api '/satellites/1/plan?margin=2'
    api '/satellites/1/plan?margin=5'

The ridge to the north leaves 2.5 degrees. So the clinic's `outcome` in those two plans is:

    {"status":"assigned","satellite_id":2,"bands":["ku"]}
    {"status":"unassigned","needs":["mast"],"prospects":[{"satellite_id":2,"needs":["mast"],"short_by":2.50}]}

## Routes

Each takes a bearer token, apart from `GET /healthz`. An engineer may do all that an installer may, and an admin anything.

| Route | Who | What |
|-|-|-|
| `GET /satellites/:id/plan?margin=5` | installer | The plan if this satellite fails: `sites` in order of priority, and the load on each of the other `satellites` |
| `GET /satellites/:id/work?margin=5` | installer | That plan's unassigned sites, as the lists `visit`, `part`, `mast` and `capacity` |
| `GET`, `PUT /sites/:id/survey` | installer | A dish's `bands` and `horizon`. A new survey replaces the last |
| `GET /satellites`, `/satellites/:id`, `/sites`, `/sites/:id` | installer | Lists come in pages. Pass a page's `next` as `?after=` |
| `POST /satellites`, `PATCH`, `DELETE /satellites/:id` | engineer | `name`, `bands`, `azimuth`, `elevation`, `spare_kbps` |
| `POST /sites`, `PATCH`, `DELETE /sites/:id` | engineer | `name`, `satellite_id` (the one it uses now), `priority`, `needed_kbps` |
| `GET /accounts` | admin | Pages of the open accounts: `id`, `name`, `role` and `has_token`, which says whether one has been issued |
| `POST /accounts` | admin | `name` and `role`, which is `installer`, `engineer` or `admin` |
| `POST /accounts/:id/token` | admin | Issues the account's token, and ends its last one |
| `DELETE /accounts/:id` | admin | Closes the account, and ends its token. Account 1 gets 409 |

- `ADMIN_TOKEN` signs in as account 1, and only ends when the setting is changed. It doesn't count as issued. A token that's issued for account 1 works beside it, and only ends when another is issued.
- Bands are `l`, `s`, `c`, `x`, `ku` and `ka`. Priorities are `critical`, `high` and `normal`.
- Angles are degrees, with up to two decimal places. Azimuths run from 0 to 360, clockwise from true north, and elevations from 0 to 90.
- A horizon is a list of arcs, each running clockwise from `from` to `to`. Record open sky too, with an elevation of 0, since a direction that's left out takes a visit.
- An unassigned site has `prospects`, which say what it would need for each alternative, easiest first. Its own `needs` are the first one's.
- A prospect lists `capacity` if the site wouldn't fit on that satellite beside the assigned sites ahead of it, even with those moved among the satellites that work for them. Later sites don't count.
- A prospect that doesn't list `capacity` is a promise. Do its work and change nothing else, and the next plan assigns the site.
- The search for room is exact if all sites need the same bandwidth, and for a plan's first 10 sites on up to 4 alternatives. Beyond that limit it may miss a tight fit, or one that takes hundreds of moves. It then lists `capacity` or turns a site away, but never breaks a promise.

## What's proved, and what's tested

Proved of the planner, for any sites, surveys, satellites and margin that it's given:
- An assigned satellite isn't the failed one, shares a band with the dish, and clears the recorded horizon by the margin, including arcs that span north.
- No satellite is assigned more than its spare capacity, and the totals that are shown are true.
- Every affected site appears exactly once, with an assignment or at least one need.
- Sites are in order of priority, and then of id. One is only left unassigned if no satellite that works for it has room beside the sites ahead of it, where the plan puts them.
- Adding, changing or removing the sites after a site in that order never changes whether it's assigned, or its needs and prospects if it isn't. It may change which satellite it gets.
- An unassigned site has exactly one prospect for each alternative, and no others. They're in the order that NOTES.md gives, and the site's `needs` are the first one's. No other prospect takes just a part of those needs, or the same needs with a lower mast.
- A prospect lists a visit, a part or a mast exactly when the site needs that for the satellite. It has `short_by` just when it lists a mast, and that's exactly how far the horizon has to drop.
- If a prospect doesn't list capacity, there's a way to fit the site on that satellite, and every assigned site ahead of it on one that works for it.
- If a prospect doesn't list capacity, the site is assigned once it has any survey by which that satellite works, given the same satellites, margin and sites ahead of it.
- If a prospect of the plan's last site lists capacity, the satellite has no room beside the sites ahead, where the plan puts them. Since later sites have no say, that's so for any site, in a plan without the sites after it. That moving the sites ahead wouldn't help is only tested.
- Each list of work has exactly the sites with that need, once each and in the plan's order, with the first prospect's satellite and `short_by`. So a visit, a part or a mast that's listed is really needed for that satellite, and `short_by` is exact there too.

Those proofs start from the rows once they're loaded, and stop before the JSON. They're about a plan that's returned, and don't rule out a panic or a timeout, which fails the request.

Proved of the server: every route but `GET /healthz` is set up to require a token.

Only tested:
- That the search for room misses nothing within its limit, for assignments and for prospects. It's compared with trying every way on small networks, and with exact models on large ones of one bandwidth. What it proposes is checked on every call, so the rules above hold regardless.
- That the search misses little beyond its limit. On drawn islands it has to serve a set number of sites, and list capacity for no more than a set number of prospects.
- Saving and loading the data, and the JSON. After random changes through the routes, the server's plans and lists have to equal those made from a copy of what was entered.
- Checking a token, that one changes nothing once it's replaced or its account is closed, listing and closing accounts, what each role may do, requests that race, and the queue for plans.
- Size. At the quotas (2,000 sites, 720 arcs each and 50 satellites) a script works the main rules out again from the built server's replies. There a plan was measured at 1 to 3 seconds, and the server at about 400 MB. Another script times plans on islands that are made to draw the search out, and the slowest took 3 seconds.

Ranges, unique names and references are checked at run time, as data comes in.
