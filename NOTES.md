# Notes

## Rules that must always hold
1. No dish is sent to a satellite that doesn't clear its recorded horizon by the required margin, even where the obstruction spans north.
2. No dish is sent to the satellite that failed, or to a band that the dish or the satellite lacks.
3. No satellite is assigned more bandwidth than it has spare.
4. Every affected site appears in the plan exactly once, with either an assignment or a reason.
5. No site is turned away from a satellite because a site of lower priority took the room. The sites after a site have no say in whether it's assigned, or in its prospects.
6. A site is only told that it needs a visit, a part or a mast if it does.
7. Within the search's limits, which README.md gives, no site is told to buy capacity on a satellite when work at the site would be enough to use it. That's about each prospect, and not about which comes first.
8. When a prospect doesn't list capacity, the site and every assigned site ahead of it can really fit. At any size that's a promise: once the site has a survey by which that satellite works, and nothing else has changed, the plan at the same margin assigns it, to that satellite or another. That covers a visit too, and a survey by which other satellites also work.
9. Only engineers change satellites, priorities and bandwidths, only admins see or close accounts, and strangers see nothing.
10. Once a token has been replaced, it changes nothing, even by a request that had already begun.
11. Once an account is closed, its token sees nothing by a new request, and changes nothing, even by a request that had already begun.
12. Account 1 is never closed, so there's always a way in. Nothing but `ADMIN_TOKEN` signs in as it.
13. No list of accounts shows a token or its hash.
14. At any size, once exactly an upgrade's jobs and purchases are entered, the plan at that margin equals its `plan`. Asking for an upgrade saves nothing.
15. An upgrade stays within the offers, the limit on `spare_kbps` and `max_short_by`, never counts on unrecorded sky, and its costs add up.
16. Sites that aren't wanted have no say in an upgrade's `jobs`, `purchases`, `cost` or `dark`.
17. An upgrade lists nothing unless it gains a wanted site, and loses none ahead of that one.
18. Each job's site ends up assigned. In a plan of the wanted sites alone, it's on a satellite that it couldn't use before.
19. In an upgrade, priority comes before money. Within an upgrade's own limit, which README.md gives, each wanted site is served if any upgrade serves it with the served sites ahead, at the least cost and then with the fewest jobs.
20. A move changes the site and both satellites together, or changes nothing.
21. Moves never change the satellites' total spare capacity, even when they're repeated or made at once.
22. Rule 5 holds across a move to a backup. If the failed satellite's plan, at the move's margin, assigns a site ahead of the one that moves, it still does afterwards. The exception is a move between two backups, where the first site ahead to gain or lose a place decides, even if a later one then loses its room on the other satellite.
23. A move home, onto the failed satellite, is never refused for `priority`.

## Other rules
- A site needs a visit if its dish has no survey, or its survey leaves out the satellite's direction. An unrecorded direction is never taken for open sky. Turning an assigned dish toward its new satellite isn't a visit.
- Each request for a plan states the margin, in degrees. There's no default.
- Hills and trees are recorded in degrees above level, as seen from the dish. So a plan says how many degrees a site is short by, and not how many metres of mast it needs.
- A satellite has one pair of pointing angles for the whole island. Satellites and surveys both use true north.
- A site gets all that it needs from one satellite, or nothing. A smaller site further down the order may then use what it couldn't.
- A plan reserves nothing. `spare_kbps` only changes by a move, or when an engineer enters it. Adding, correcting or removing a site changes no satellite.
- A move gives back what the site needs now, even if that has been corrected since it arrived.
- Nothing records which satellite has failed, so a move's `failed_id` is taken on trust. Whether the new one is working is for the engineer to know, and any move onto the named one is a move home, wherever the site began.
- A move keeps no room for a site that still needs work, or that's on any satellite but the failed one. So afterwards such a site's prospect may list `capacity`, or its own satellite's plan may turn it away.
- A `failed_id` of null is a bad one, and not one that's left out. If `satellite_id` is unknown too, that's the field that's named.
- Clearing the horizon by exactly the margin is enough.
- An arc includes both of its ends, and where arcs meet or overlap the highest counts. 0 and 360 are the same direction.
- An arc with no width is refused, since 90 to 90 could mean a pole or the whole horizon. The whole horizon is 0 to 360.
- A horizon that's below level, as from a cliff, is recorded as 0. So a satellite that's lower than the margin isn't an alternative, and no mast is advised for it.
- With no alternatives, every affected site needs `capacity`, and has no prospects.
- A satellite's bands share one spare capacity.
- Within a priority, the site that was entered first goes first.
- A site may be put on a different satellite to make room for a later one, but never loses its place to it.
- A site that's turned away stays turned away. If moves for a later site would show that it could have fitted after all, which only happens beyond the search's limits, those moves aren't made. If no others would do, the later site is turned away too.
- Moves are still made if they only show room on a satellite that an earlier site can't use yet. Its prospect then keeps `capacity`, though the plan's figures show the room.
- A site's easiest prospect has the fewest needs. Among those, capacity comes before a visit, then a part, then a mast, and a smaller shortfall before a larger one. A tie goes to the satellite that was entered first.
- So work for one satellite doesn't come before capacity on another. Sites that are judged alone compete for the same room, and where it's short, most such jobs would leave their site dark.
- Each site's needs are judged alone, at its turn. Two sites may both be told that a part would do, when there's only room for one. So rule 8 doesn't cover work that's also done at sites ahead.
- A plan isn't saved. It's made from the data as it stands, and the same data gives the same plan.
- Two plans, upgrades or moves are made at once. Another waits up to 30 seconds, and then gets 503. Before it joins that queue, a move waits in the same way for other moves.
- A job's part or mast may open other satellites too, and the plan may put the site on one of those, and not on the job's `satellite`.
- A mast costs the same whatever it gains.
- An offer on the failed satellite, or on one that's lower than the margin, still has to be well formed and not repeated.
- An unknown satellite in an upgrade's path gets 404 before one in its offers gets 400.
- `GET /healthz` only says that the server is running. It answers 200 while the database is down, when other routes answer 503.
- Names of sites, of satellites and of accounts are unique as they're spelled, and have up to 100 characters. A bandwidth is at most 1,000,000,000 kbps.
- A satellite that sites use can't be removed. Removing a site removes its survey.
- What a closed account entered stays, including other accounts. Its name may be used again, but never its id, which gets 404 like an unknown one.
- Admins may close their own accounts.
