# Notes

README.md defines the words that are used here.

## Rules that must always hold

### Plans
1. No dish is sent, by a plan or a move, to a satellite that shares no band with it, or that doesn't clear its recorded horizon by the margin, even where the obstruction spans north. No plan sends one to the satellite that failed.
2. No satellite is assigned more bandwidth than it has spare.
3. Every affected site appears in the plan exactly once, with either an assignment or a reason.
4. No site is turned away from a satellite because a site of lower priority took the room. The sites after a site have no say in whether it's assigned, or in its prospects.
5. A site is only told that it needs a visit, a part or a mast if it does. Within the search's limits, it isn't told to buy capacity on a satellite when work at the site would be enough to use it. That's about each prospect, and not about which comes first.
6. When a prospect doesn't list capacity, the site and every assigned site ahead of it can really fit. At any size that's a promise: once the site has a survey by which that satellite works, and nothing else has changed, the plan at the same margin assigns it, to that satellite or another. That covers a visit too, and a survey by which other satellites also work.

### Upgrades
7. At any size, once exactly an upgrade's jobs and purchases are entered, the plan at that margin equals its `plan`. Asking for an upgrade saves nothing.
8. An upgrade stays within the offers, the limit on `spare_kbps` and `max_short_by`, never counts on unrecorded sky, and its costs add up.
9. Sites that aren't wanted have no say in an upgrade's `jobs`, `purchases`, `cost` or `dark`.
10. An upgrade lists nothing unless it gains a wanted site, and loses none ahead of that one.
11. Each job's site ends up assigned. In a plan of the wanted sites alone, it's on a satellite that it couldn't use before.
12. Priority comes before money. Within an upgrade's own limit, each wanted site is served if any upgrade serves it with the served sites ahead, at the least cost and then with the fewest jobs.

### Moves
13. A move changes the site and both satellites together, or changes nothing. Moves never change the satellites' total spare capacity, even when they're repeated or made at once.
14. Rule 4 holds across a move off the failed satellite: if that satellite's plan, at the move's margin, assigns a site ahead of the one that moves, it still does afterwards. Between backups, the first site ahead to gain or lose a place decides, even if a later one then loses its room on the other satellite. A move home is never refused for `priority`.

### Access
15. Only engineers change satellites, priorities and bandwidths, only admins see or close accounts, and strangers see nothing. No list of accounts shows a token or its hash.
16. Once a token is replaced or its account is closed, it sees nothing by a new request, and changes nothing, even by a request that had already begun.
17. Account 1 is never closed, so there's always a way in. Nothing but `ADMIN_TOKEN` signs in as it.

## Other rules

### Surveys and the sky
- A site needs a visit if its dish has no survey, or its survey leaves out the satellite's direction. Turning an assigned dish toward its new satellite isn't a visit.
- Hills and trees are recorded in degrees above level, as seen from the dish. So a plan says how many degrees a site is short by, and not how many metres of mast it needs.
- A horizon that's below level, as from a cliff, is recorded as 0. So no mast is advised for a satellite that's lower than the margin.
- Clearing the horizon by exactly the margin is enough.
- An arc includes both of its ends, and where arcs meet or overlap the highest counts. 0 and 360 are the same direction.
- An arc with no width is refused, since 90 to 90 could mean a pole or the whole horizon. The whole horizon is 0 to 360.
- A satellite has one pair of pointing angles for the whole island, and its bands share one spare capacity.

### Plans
- The same data gives the same plan.
- A site gets all that it needs from one satellite, or nothing. A smaller site further down the order may then use what it couldn't.
- With no alternatives, every affected site needs `capacity`, and has no prospects.
- A site that's turned away stays turned away. The search makes no moves for a later site that would show that it could have fitted after all, and if no others would do, the later site is turned away too. That only happens beyond the search's limits.
- The search still makes moves that only show room on a satellite that an earlier site can't use yet. That site's prospect then keeps `capacity`, though the plan's figures show the room.
- A site's easiest prospect has the fewest needs. Among those, capacity comes before a visit, then a part, then a mast, and a smaller shortfall before a larger one. A tie goes to the satellite that was entered first. Capacity is first because, where room is short, most work for another satellite would leave its site dark.
- Each site's needs are judged alone, at its turn. Two sites may both be told that a part would do, when there's only room for one. So rule 6 doesn't cover work that's also done at sites ahead.

### Upgrades
- A job's part or mast may open other satellites too, and the plan may put the site on one of those, and not on the job's `satellite`.
- A mast costs the same whatever it gains.
- An offer on the failed satellite, or on one that's lower than the margin, still has to be well formed and not repeated.
- An unknown satellite in an upgrade's path gets 404 before one in its offers gets 400.

### Moves
- `failed_id` is taken on trust. Whether the new satellite is working is for the engineer to know, and any move onto the named one is a move home, wherever the site began.
- A move keeps no room for a site that still needs work, or that's on any satellite but the failed one. So afterwards such a site's prospect may list `capacity`, or its own satellite's plan may turn it away.
- A `failed_id` of null is a bad one, and not one that's left out. If `satellite_id` is unknown too, that's the field that's named. Any other malformed field gets 400 before an unknown site gets 404.

### Records and the server
- `spare_kbps` only changes by a move, or when an engineer enters it. Adding a site takes nothing from it.
- Names of sites, of satellites and of accounts are compared as they're spelled, so "Apia" and "apia" differ.
- A satellite that sites use can't be removed. Removing a site removes its survey.
- Admins may close their own accounts. What a closed account entered stays, including other accounts. Its name may be used again, but never its id, which gets 404 like an unknown one.
- Two plans, upgrades or moves are made at once. Another waits up to 30 seconds, and then gets 503. Before it joins that queue, a move waits in the same way for other moves.
- `GET /healthz` only says that the server is running. It answers 200 while the database is down, when other routes answer 503.
