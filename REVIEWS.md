# Reviews

## 2027-01-08, at 2e087f4

One bug, and five gaps for the owner to decide. All were seen through the running server.

Unless a case says otherwise, `margin` is 5 and every site starts on Main, which has no spare. Satellites have `ku`, at azimuth 0 and elevation 30. Surveys have `ku`, and one arc from 0 to 360 at elevation 0.

### Bug: making only the moves that plans show can give a critical site's room to a normal one

**Input.** A, B, C and D have 36,000, 23,000, 8,000 and 10,000 spare. Enter critical sites 1 to 14 at 3,000 kbps each, critical sites 15 to 21 at 5,000 each, and a normal Store at 100. Main's plan assigns all 21 critical sites, with site 21 on A, and Store needs `capacity`. Move site 1 to B and site 2 to C, as it shows. Then ask for the plan again, and move Store to A.

**The right answer.** Site 21 is still assigned, since the rest of the first plan still fits, and Store's move gets 409 `priority`. Rule 5 of NOTES.md says that no site is turned away because one of lower priority took the room, and rule 22 says that this holds across a move.

**What it did.** The second plan says that site 21 needs `capacity`, and assigns Store to A. Store's move gets 200, and so do the first plan's moves for sites 3 to 20. Site 21's move to A then gets 409 `capacity`, with 4,900 left there and none on B, C or D. Without Store's move, it gets 200. The same happens with 500 more on each of the four, and Store at 1,000.

README.md allows a plan to miss a tight fit beyond 10 sites, and each move taken alone meets rule 22's second sentence. But the only effect on moves that README.md gives is a refusal, which moving the site ahead cures. Here a critical site that had a place ends up dark, and no move before its own is refused. It's uncommon. On drawn islands that just fit, making a plan's moves dropped one of its sites from a later plan on 8 of 931 with 30 or 60 sites, and on none of 1,890 with 10 to 20.

### For the owner to decide

README.md or NOTES.md names each of these gaps, so they aren't counted as bugs.

1. **Should a site be able to move back when its backup satellite has a site of its own?** Ku has 5,000 spare, and a critical Clinic of 2,000 that has always used it. Store needs 2,000, and moves to Ku. Moving it straight back gets 409 `priority`, since Main's room is now kept for Clinic in case Ku fails. An older normal site of 1 kbps blocks it too. The ticket gives the room back "so that the site can move back later".
2. **Should two moves be able to do what one may not?** Ku and Ka (band `ka`) have 2,000 spare each. A critical Clinic and a normal Store need 2,000 each, and Store also has `ka`. Moving Store to Ku gets `priority`, but moving it to Ka and then to Ku gets 200 twice. Clinic's move then gets `capacity`.
3. **Should room be kept for a priority site whose work is under way?** Ku has 2,000 spare. A critical Clinic and a normal Store need 2,000 each, and Clinic's horizon is at 26. The plan says that a mast is all that Clinic needs. Store's move gets 200, and Clinic then needs `mast` and `capacity`.
4. **Should a plan say when its search gave up?** The alternatives have 11,000, 18,000, 21,000 and 21,000 spare. Enter 7 critical sites of 3,000, 10 of 5,000, and a normal Store of 100. The critical sites all fit, with 2, 1, 2 and 2 small ones beside 1, 3, 3 and 3 large ones. The plan tells the 17th that it needs `capacity`, just as if there were none, and assigns Store.
5. **Should one move be able to hold up all others for a minute?** At the quotas, with one survey of a site ahead replaced each second, a late site's move got 503 after 60 seconds. The plan's first site waited behind it, and got 503 after 30. With a survey every 5 seconds, both took about 3. Of 40 moves sent at once, 16 got 503 and moved nothing.

### What else was tried, and found right

- 8,752 random islands of up to 10 sites on up to 4 alternatives, against a separate model that tries every way. That covered plans, prospects, lists of work, upgrades and about 65,000 moves, with every refusal code, arcs at and across north, and margins met exactly.
- 713 islands of 12 to 2,000 sites, on up to 49 alternatives. Entering each upgrade gave its plan, and none left a site dark beside room that was on offer and within reach. The slowest took 11 seconds.
- Odd names, numbers, ids, page markers and bodies. Nothing panicked or got 500. Two refusals are only less helpful than the rest: renaming to a taken name gets 409 with no `name_taken` code, and a NUL in a name gets 400 with no field.
- Strangers and each role, and a token that's replaced or closed while a move's body is arriving.
- 6,000 moves, edits and plans from 32 callers at once, and killing the server three times during moves. Each satellite's spare plus its sites' bandwidth stayed the same.

## 2027-01-08, at 8208b8a

A second review, of what the first didn't try. One more bug, and four more gaps. All were seen through the running server. The cases have the same defaults as above.

### Bug: a plan misses a fit that isn't tight, and turns a critical site away beside an empty satellite

**Input.** C, Ku and Ka each have the one band that they're named for, and 60,000, 45,000 and 25,000 spare. Enter them in that order, and then these critical sites:

| Sites | kbps each | Bands |
|-|-|-|
| Hospital | 50,000 | `c`, `ku` |
| 20 east villages | 1,000 | `ku`, `ka` |
| 35 west villages | 1,000 | `c`, `ku` |
| Clinic | 1,000 | `c` |

Ask for Main's plan.

**The right answer.** All 57 are assigned. Hospital and Clinic fit on C, the west villages on Ku and the east ones on Ka, which leaves at least 15% of every satellite free. Made by hand, those 57 moves all get 200. README.md warns that a site that could fit may be turned away beyond 10 sites, but says that what's missed is "a tight fit, or one that takes hundreds of moves". This is neither. From the plan's own places it takes two moves: an east village to Ka, and a west one to Ku.

**What it did.** The plan fills C and Ku, puts nothing on Ka, and says that Clinic needs `capacity`. So does the list of work. It follows that:

- An upgrade orders a part for Clinic, or buys 1 Mbps on C if that's cheaper, though nothing is needed.
- Add a normal Store that needs 25,000 and has `ka`. The plan assigns it, and its move gets 200. After the plan's other moves, Clinic's gets 409 `capacity`, with no room left on any alternative. That breaks rule 5.

Take `ku` out of Hospital's survey, and Clinic is assigned, and Store's move gets 409 `priority`. Yet Hospital is too large for Ku, so that band should make no difference.

Unlike the first review's bug, this takes no earlier moves. The island was made by hand, and drawn ones seldom do it. Of islands of 30 to 200 sites that were drawn around a known fit, plans missed it on none of 1,971 that left 10% or 15% of every satellite free, and on 3 of 1,029 that left 5%. On one of those three, the upgrade bought 30 Mbps.

### For the owner to decide

Each follows from a rule in README.md or NOTES.md, so they aren't counted as bugs.

1. **Should closing an admin's account end the tokens that they issued?** The admin `deputy` issues a token for account 1, and keeps it. Close `deputy`, and start the server with a new `ADMIN_TOKEN`. The kept token still lists accounts and deletes sites. The list has only account 1, and its `has_token` is the only sign there.
2. **Should a correction be able to leave a satellite with room that it never had?** A has 2,000 spare and B 5,000. Clinic needs 2,000, and moves to A. Change its `needed_kbps` to 5,000, and move it to B. A now has 5,000 spare. The plan assigns a School of 5,000 to it, and that move gets 200.
3. **Should there be a way to enter a purchase without overwriting a move?** Ku has 3,000 spare. A critical Clinic needs 3,000, a high School 1,000 and a normal Store 3,000. An upgrade that covers `high` buys 1 Mbps, and shows Ku with 4,000. One engineer moves Clinic to Ku, and another then enters that 4,000. School's and Store's moves get 200, which puts 7,000 on room for 4,000. `PATCH` can only set the figure, and ignores `If-Match`, so reading it again first only narrows the window.
4. **Should a failed satellite be offered as a backup?** Ku and Ka (band `ka`) have 2,000 spare each. Main fails, and a Clinic of 2,000 moves to Ku. Ku's plan now assigns Clinic to Main, on the room that the move gave back, and Ku's upgrade costs 0. While Main is down, Clinic's only real backup takes a part for Ka.

### What else was tried, and found right

- Upgrades on 385 islands of 80 to 2,000 sites of one bandwidth, on up to 10 alternatives, against an exact model. All served just the right sites. All cost within 3% of the least, but for two of 2,000 sites, at 5% and 7%.
- Upgrades on 389 islands of mixed bandwidths, 249 of them asked again with no masts or one offer fewer. The narrower request did better on four, once by 3,400 against 4,200 for the same sites. One island of 2,000 sites spent 1% of its cost on Mbps that its plan doesn't use. README.md allows both.
- At the quotas: the highest prices, a part and a mast at every site, a plan with 98,000 prospects, callers that stop reading, and upgrades that are abandoned. None held up the next plan or move. On the slowest islands, with 720 arcs at each site, four upgrades at once took at most 32 seconds with the wait.
- 8,000 moves through two servers on one database, with its connections cut 32 times. Each satellite's spare plus its sites' bandwidth stayed the same, and the moves that were cut got 503.
- Up to 32 callers entering sites past the quota, and then surveys. Paging while sites are removed, and `PATCH` with null, unknown, repeated or too precise fields.
