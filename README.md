# Backup satellites for villages

This service helps an island's internet operator plan for the day that its main satellite fails. It's an HTTP server that keeps its data in Postgres.

Installers record each village dish's radio bands and horizon. Engineers enter the satellites, and say how much bandwidth each site needs. The service then works out which satellite each dish could turn to, with priority sites first, and lists the sites that need a visit, a new part, a taller mast or more capacity. It can also price that work, and record each dish's move.

## The words that it uses

- A **site** is one dish, with a priority, the bandwidth that it needs, and the satellite that it uses now. Its **survey** has its bands and its horizon.
- The **margin** is how many degrees a satellite has to be above a site's horizon. There's no default, so each request for a plan, an upgrade or a move states it.
- The **affected** sites are those that use the failed satellite.
- An **alternative** is any satellite but the failed one that's at least as high as the margin.
- A **plan** gives each affected site an alternative, or a reason why it has none. It takes the sites in order of priority, and then in the order that they were entered, which is that of their ids.
- The **sites ahead** of a site are the affected ones that come before it in that order.
- A **prospect** says what an unassigned site would need in order to use one alternative.
- An **upgrade** is a priced list of the parts, masts and capacity that would serve more sites.
- A **move** records that one site has gone to another satellite.

## Running it

You need Stet and Postgres 14 or later, and the example needs curl 7.82 or later. This starts the server at http://127.0.0.1:8080, on a development database, and waits until it's ready:

    export ADMIN_TOKEN=$(openssl rand -hex 16)
    stet run &
    until curl -sf -o /dev/null 127.0.0.1:8080/healthz; do sleep 1; done

In the same shell, enter two satellites and a clinic, and ask what would happen if Main failed. The ids are those that an empty database gives.

    api() { curl -s -H "Authorization: Bearer $ADMIN_TOKEN" "127.0.0.1:8080$@"; echo; }
    api /satellites --json '{"name": "Main", "bands": ["ku"], "azimuth": 80, "elevation": 60, "spare_kbps": 0}'
    api /satellites --json '{"name": "North", "bands": ["ku"], "azimuth": 355, "elevation": 30, "spare_kbps": 5000}'
    api /sites --json '{"name": "Clinic", "satellite_id": 1, "priority": "critical", "needed_kbps": 2000}'
    api /sites/1/survey -X PUT --json '{"bands": ["ku"], "horizon": [
      {"from": 340, "to": 20, "elevation": 27.5}, {"from": 20, "to": 340, "elevation": 0}]}'
    api '/satellites/1/plan?margin=2'
    api '/satellites/1/plan?margin=5'

The ridge to the north leaves 2.5 degrees. So the clinic's `outcome` in those two plans is:

    {"status":"assigned","satellite_id":2,"bands":["ku"]}
    {"status":"unassigned","needs":["mast"],"prospects":[{"satellite_id":2,"needs":["mast"],"short_by":2.50}]}

This asks what it would cost to serve the clinic with a margin of 5:

    api /satellites/1/upgrade --json '{"margin": 5, "cover": "normal", "part_cost": 300,
      "mast_cost": 1000, "max_short_by": 10, "offers": [{"satellite_id": 2, "price": 400, "max_mbps": 10}]}'

That lists one job, a mast at the clinic that gains 2.50 degrees, for 1000. If a margin of 2 will do, the clinic can move to North as it stands:

    api /sites/1/move --json '{"satellite_id": 2, "margin": 2, "failed_id": 1}'

That leaves North with 3,000 kbps spare, and Main with 2,000. Stop the server with `kill $!`.

For real use, `stet release` writes a release to out/, which uses the Postgres that `DATABASE_URL` names. `HOST` and `PORT` say where the server listens, and `HOSTS` lists the names that it answers to.

## Quotas

The service holds up to 2,000 sites and 50 satellites, and one more gets 409 `over_quota`. A survey has up to 720 arcs, a name has up to 100 characters, and a bandwidth is at most 1,000,000,000 kbps.

At those quotas, a plan or a move was measured at 1 to 3 seconds, and an upgrade at 2 to 13. On islands that were made to draw the search out, a plan took up to 6 seconds, a move 14 and an upgrade 20. The server used about 400 MB, or 560 MB with two upgrades at once.

## Routes

Each route takes a bearer token, apart from `GET /healthz`. An engineer may do all that an installer may, and an admin anything.

| Route | Who | What |
|-|-|-|
| `GET /satellites/:id/plan?margin=5` | installer | The plan if this satellite fails: `sites` in order of priority, and the load on each of the other `satellites` |
| `GET /satellites/:id/work?margin=5` | installer | That plan's unassigned sites, as the lists `visit`, `part`, `mast` and `capacity` |
| `POST /satellites/:id/upgrade` | installer | What to build and buy for that plan, as described below. It saves nothing |
| `GET`, `PUT /sites/:id/survey` | installer | A dish's `bands` and `horizon`. A new survey replaces the last |
| `GET /satellites`, `/satellites/:id`, `/sites`, `/sites/:id` | installer | Lists come in pages. Pass a page's `next` as `?after=` |
| `POST /satellites`, `PATCH`, `DELETE /satellites/:id` | engineer | `name`, `bands`, `azimuth`, `elevation`, `spare_kbps` |
| `POST /sites`, `PATCH`, `DELETE /sites/:id` | engineer | `name`, `satellite_id` (the one it uses now), `priority`, `needed_kbps` |
| `POST /sites/:id/move` | engineer | Sends the site to another satellite, as described below |
| `GET /accounts` | admin | Pages of the open accounts: `id`, `name`, `role` and `has_token`, which says whether one has been issued |
| `POST /accounts` | admin | `name` and `role`, which is `installer`, `engineer` or `admin` |
| `POST /accounts/:id/token` | admin | Issues the account's token, and ends its last one. Account 1 gets 409 `first_account` |
| `DELETE /accounts/:id` | admin | Closes the account, and ends its token. Account 1 gets 409 |

- `ADMIN_TOKEN` is the only way into account 1, and only ends when the setting is changed. It doesn't count as issued, so that account's `has_token` is always false. A token that an older build issued for it gets 401.
- Bands are `l`, `s`, `c`, `x`, `ku` and `ka`. Priorities are `critical`, `high` and `normal`.
- Angles are degrees, with up to two decimal places. Azimuths run from 0 to 360, clockwise from true north, and elevations from 0 to 90.
- A horizon is a list of arcs, each running clockwise from `from` to `to`. Record open sky too, with an elevation of 0, since a direction that's left out takes a visit.
- Adding a site, a satellite or an account with a name that's in use gets 409 `name_taken`. Renaming a site or a satellite to such a name gets 409 too, but without that code.
- **Setting `spare_kbps` overwrites the effect of any move that was made since you read the figure.** So enter a purchase while nobody is moving sites.

NOTES.md has the finer rules.

## Plans

- A plan is made from the data as it stands. It isn't saved, and it reserves nothing.
- **A satellite that's down is still an alternative in another satellite's plan,** since nothing records which have failed. Once sites have left Main, a backup's plan may send them back to it.
- An unassigned site has `prospects`, one for each alternative, with the easiest first. Its own `needs` are the first one's.
- A prospect lists `capacity` if the site wouldn't fit on that satellite beside the assigned sites ahead of it, even with those moved among the satellites that work for them. Later sites don't count.
- A prospect that doesn't list `capacity` is a promise. Do its work and change nothing else, and the next plan assigns the site.

## The search's limits

Finding room for a site can mean moving the sites ahead among the alternatives, and there may be too many ways to try them all. A site's outcome and prospects are exact if any of these holds. That's what "within the search's limits" means.
- It and the sites ahead all need the same bandwidth.
- It's among a plan's first 10 sites, on up to 4 alternatives.
- It's among the first 30, on up to 4 alternatives, and it and the sites ahead need at most two different bandwidths.

Among the first 200 sites on up to 4 alternatives, the search also finds any room that moving one or two of the sites ahead would make, from their places in a plan that ends at this site. The exception is where those moves would leave room for an earlier site that was missed, since a later site mustn't have that.

**Otherwise the search may miss a fit, even one that isn't tight, and even beside an empty satellite.** It may take just three moves, or two past the 200th site or on more than 4 alternatives. A plan doesn't say when it has missed one, and it can cost this much:
- A site that could fit, even a critical one, is turned away or told to buy `capacity`.
- A site of lower priority is assigned that room, and its move gets 200. The missed site then stays dark.
- A site that one plan assigns is missed by the next, though only the plan's own moves were made. It can then lose its room in the same way.
- An upgrade orders a part, a mast or capacity that isn't needed.

A miss never overloads a satellite, or breaks a prospect's promise.

## Moves

A request needs `satellite_id`, which needn't be the one that the plan shows, and `margin`. It should also have `failed_id`, the satellite that failed, which only affects `priority`. The site's `needed_kbps` comes off that satellite's `spare_kbps`, and is added to the old one's. The answer has `site`, `from` and `to`, as they are afterwards. `PATCH` and `DELETE` of a site are for correcting records, and change no satellite.

**A move gives back what the site needs now, and not what it took.** If you raise a moved site's `needed_kbps` and move it again, the satellite that it leaves gets room that it never had. Correct that satellite's `spare_kbps` too.

An unknown site gets 404, and then a bad or unknown `failed_id` gets 400. A move that isn't allowed changes nothing, and gets 409 with the first `code` that applies:

| Code | Why |
|-|-|
| `already_there` | The site uses that satellite now |
| `too_low` | The satellite is lower than the margin |
| `visit`, `part`, `mast` | The site needs that for the satellite |
| `capacity` | The satellite's `spare_kbps` is less than the site needs |
| `over_limit` | The old satellite's `spare_kbps` would pass 1,000,000,000 |
| `priority` | A site ahead would lose its place, as follows. The message gives its id |

`priority` is judged by the failed satellite's plan alone, at that margin, before and after the move. Only the sites ahead of the moving one count. There are three kinds of move:
- A move off the failed satellite gets it if any of them loses its place.
- A move between backups, which are any two other satellites, gets it if the first of them to gain or lose a place loses it.
- A move onto the failed satellite is a move home, and never gets it.

**Without `failed_id`, the satellite that's being left is taken to have failed,** which is only right for a site's first move. A move between two backups can then take the room that a clinic on the failed satellite needs, and a move home can be refused because of a site on the backup.

- If a plan's sites are within the search's limits, the moves that it shows can be made in any order. Beyond them, one may get `priority` because the next plan would miss a fit. Move the site ahead first. A move may also cost a later site its place in the next plan, so it's safest to keep to the first plan, in its order.
- Moves take turns, and wait in the plans' queue. One is judged again if its site, a site ahead or a satellite changes meanwhile. If that goes on for a minute, it gets 503.

## Upgrades

A request needs every one of these fields:

| Field | What |
|-|-|
| `margin` | As for a plan |
| `cover` | A priority. The wanted sites are the affected ones of that priority or higher |
| `part_cost`, `mast_cost` | Prices, which are whole numbers from 1 to 100,000,000 |
| `max_short_by` | The most that a mast can gain, in degrees |
| `offers` | A list of `satellite_id`, `price` for each Mbps, and `max_mbps` (0 to 1,000,000). It may be empty. An unknown or repeated satellite is refused, and one that isn't an alternative is ignored |

An upgrade may do one job at each wanted site, and buy whole Mbps, of 1,000 kbps each. A job is just the part, mast or both that the site needs for one alternative. A part adds the satellite's first band, in the order above, and a mast lowers every arc by `short_by`, stopping at 0. An alternative is out of a site's reach if it takes a visit, or is short by more than `max_short_by`.

| The answer has | What |
|-|-|
| `jobs` | In the plan's order: `site`, `satellite`, `band` for a part, `short_by` for a mast, and `cost` |
| `purchases` | By satellite id: `satellite`, `mbps` and `cost`. Both lists show satellites as they are today |
| `cost` | Their total |
| `plan` | The plan for all affected sites, once exactly those jobs and purchases are entered |
| `dark` | The wanted sites that `plan` doesn't assign: `site` and `reason`. That's `capacity` if an alternative is within reach or there's none at all, else `visit` if one takes a visit, else `mast` |
| `displaced` | The sites that are assigned today, and aren't in `plan` |

- Priority comes before money. In the plan's order, each wanted site is served if any upgrade serves it together with the served sites ahead. Of the upgrades that serve those sites, the answer is the cheapest, and then the one with fewest jobs. The same data and request give the same answer.
- That's exact for up to 10 wanted sites on up to 4 alternatives. Beyond that it may miss a fit or a saving, but islands of 80 sites usually cost within 5% of the least.
- At any size, each job's site ends up assigned. In a plan of the wanted sites alone, it's on a satellite that it couldn't use before. An upgrade lists nothing unless it gains a wanted site, and loses none ahead of that one.
- The search also drops each job or Mbps that the plan can do without, but its work is limited, and with hundreds of sites it may not get to them all. Where plans are slowest, it may give up on jobs at sites that already have a satellite that works, or list nothing.
- **A real survey that differs from the listed work may give another plan.** That includes a taller mast, or another band.

## What's proved, and what's tested

`stet prove --thorough` checks the proofs, and `stet test --thorough --scripts` runs the tests.

These are proved of the planner, for any sites, surveys, satellites and margin that it's given:
- An assigned satellite isn't the failed one, shares a band with the dish, and clears the recorded horizon by the margin, including arcs that span north.
- No satellite is assigned more than its spare capacity, and the totals that are shown are true.
- Every affected site appears exactly once, with an assignment or at least one need.
- Sites are in order of priority, and then of id. One is only left unassigned if no satellite that works for it has room beside the sites ahead of it, where the plan puts them.
- Adding, changing or removing the sites after a site in that order never changes whether it's assigned, or its needs and prospects if it isn't. It may change which satellite it gets.
- An unassigned site has exactly one prospect for each alternative, and no others. They're in the order that NOTES.md gives, and the site's `needs` are the first one's. No other prospect takes only some of those needs, or the same needs with a lower mast.
- A prospect lists a visit, a part or a mast exactly when the site needs that for the satellite. It has `short_by` just when it lists a mast, and that's exactly how far the horizon has to drop.
- If a prospect doesn't list capacity, there's a way to fit the site on that satellite, and every assigned site ahead of it on one that works for it.
- If a prospect doesn't list capacity, the site is assigned once it has any survey by which that satellite works, given the same satellites, margin and sites ahead of it.
- If a prospect lists capacity, the satellite has no room beside the sites ahead, as they're placed in a plan that ends at this site.
- Each list of work has exactly the sites with that need, once each and in the plan's order, with the first prospect's satellite and `short_by`. So a visit, a part or a mast that's listed is really needed for that satellite, and `short_by` is exact there too.

It isn't proved that rearranging the sites ahead wouldn't make room. Beyond the search's limits it sometimes would, so a priority site that could fit may be turned away while a later one is assigned.

These are proved of an upgrade, at any size:
- Its `plan` is the planner's for the surveys and satellites with exactly its jobs and purchases applied, so all of the above holds of it. That counts on no site having two jobs, which is only tested.
- Each job is at a wanted site, for an alternative whose direction the site has recorded. It's just the part, mast or both that are needed, within `max_short_by` and at the stated prices, and the satellite works afterwards. That it's needed and within reach is checked on every call, and the request fails if not.
- Each purchase is on a different alternative, at the offer's price. That it's within the offer and the limit on `spare_kbps` is checked in the same way.
- `cost` is the total of the jobs and purchases.
- Each job's site is assigned in `plan`. If anything is listed, `plan` gains a wanted site, and loses none ahead of that one. These two are checked on every call, and if either fails, nothing is listed.

An upgrade that listed nothing would meet all of those, so how good it is is only tested.

These are proved of a move, at any size:
- Its answer has the site on the new satellite, with exactly its bandwidth taken from that one's spare capacity and added to the old one's, and nothing else changed. So the satellites' total stays the same.
- The new satellite shares a band with the dish, and clears the recorded horizon by the margin.
- Of the codes up to `over_limit`, it gets the first that applies. If none does, it's either made or gets `priority`.
- A move home never gets `priority`.
- Any other then gets it exactly when the rules under Moves say so, and names the first site to lose its place. That covers telling the kinds of move apart, giving the second plan the new spare capacities, and comparing the two plans. Reading `failed_id` and picking out the sites ahead are only tested.

Nothing is proved about the sites after the one that moves, or about a site ahead that the plan has missed.

All of those proofs start from the rows once they're loaded, and stop before the JSON. They're about an answer that's returned, and don't rule out a panic or a timeout, which fails the request.

Of the server, it's proved that every route but `GET /healthz` is set up to require a token.

These are only tested:
- The search for room misses nothing within its limits, for assignments and for prospects. It's compared with trying every way for 10 sites of any bandwidths and 30 of two, and with exact models on large islands of one bandwidth. What it proposes is checked on every call, so the rules above hold regardless.
- It finds the room that one or two moves would make. It's compared with trying every pair of moves on islands of 200 sites.
- It misses little beyond its limits. On drawn islands it has to serve a set number of sites, and list capacity for no more than a set number of prospects.
- An upgrade serves the right sites at the least cost within its limit, where it's compared with trying every way. At 80 sites on 3 alternatives, its cost is compared with the exact least for the sites that it serves.
- Sites that aren't wanted have no say in an upgrade, and a job's site ends up on a satellite that it couldn't use before. An upgrade's lists are in order, and `dark` and `displaced` have the right sites.
- The data is saved, loaded and sent as JSON correctly. After random changes through the routes, the server's plans, lists and upgrades have to equal those made from a copy of what was entered.
- A move is saved whole or not at all, and only once, through races, crashes and lost replies. Random moves through the route have to match making them by hand, and on small islands a plan's moves are made in random orders. However stores move about in an outage, its clinics have to get a place, and every site has to get home.
- Tokens are checked, and one changes nothing once it's replaced or its account is closed. Only `ADMIN_TOKEN` signs in as account 1, and each role does only what it may. Tests also cover listing and closing accounts, requests that race, and the queue for plans.
- The service works at its quotas. The scripts in test/ work the main rules out again from the built server's replies, enter an upgrade and compare the plans, make moves, and time the slowest plans. slow/crowded_upgrades.py times the slowest upgrades, and has to be run by hand.

Ranges, unique names and references are checked at run time, as data comes in.
