# Notes

## Open questions for the owner
- **What makes a site "need a visit"?** Here it means that something isn't known: the dish has no survey, or its survey leaves out the satellite's direction. An unrecorded direction is never taken for open sky. Turning an assigned dish toward its new satellite isn't listed as a visit.
- **How large is the required margin?** The spec gives no figure, so each request for a plan states one, in degrees. There's no default.
- **Are heights angles?** Hills and trees are recorded in degrees above level, as seen from the dish. So a plan says how many degrees a site is short by, and not how many metres of mast it needs.
- **Is one pair of pointing angles enough for the whole island?** It's taken to be. Across a wide group of islands it wouldn't be. Satellites and surveys both have to use true north.
- **Is part of a site's bandwidth better than none?** A site gets all that it needs from one satellite, or nothing. A smaller site further down the order may then use what it couldn't.

## Rules that must always hold
1. No dish is sent to a satellite that doesn't clear its recorded horizon by the required margin, even where the obstruction spans north.
2. No dish is sent to the satellite that failed, or to a band that the dish or the satellite lacks.
3. No satellite is assigned more bandwidth than it has spare.
4. Every affected site appears in the plan exactly once, with either an assignment or a reason.
5. No site is turned away from a satellite because a site of lower priority took the room.
6. A site is only told that it needs a visit, a part, a mast or capacity if it does.
7. Only engineers change satellites, priorities and bandwidths, and strangers see nothing.
