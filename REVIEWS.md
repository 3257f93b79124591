# Reviews

## 2027-01-08, at 2e087f4

One bug, and five gaps for the owner to decide. All were seen through the running server.

Unless a case says otherwise, `margin` is 5 and every site starts on Main, which has no spare. Satellites have `ku`, at azimuth 0 and elevation 30. Surveys have `ku`, and one arc from 0 to 360 at elevation 0.

### Bug: making only the moves that plans show can give a critical site's room to a normal one

**Input.** A, B, C and D have 36,000, 23,000, 8,000 and 10,000 spare. Enter critical sites 1 to 14 at 3,000 kbps each, critical sites 15 to 21 at 5,000 each, and a normal Store at 100. Main's plan assigns all 21 critical sites, with site 21 on A, and Store needs `capacity`. Move site 1 to B and site 2 to C, as it shows. Then ask for the plan again, and move Store to A.

**The right answer.** Site 21 is still assigned, since the rest of the first plan still fits, and Store's move gets 409 `priority`. Rule 5 of NOTES.md says that no site is turned away because one of lower priority took the room, and rule 22 says that this holds across a move.

**What it did.** The second plan says that site 21 needs `capacity`, and assigns Store to A. Store's move gets 200, and so do the first plan's moves for sites 3 to 20. Site 21's move to A then gets 409 `capacity`, with 4,900 left there and none on B, C or D. Without Store's move, it gets 200. The same happens with 500 more on each of the four, and Store at 1,000.

README.md allows a plan to miss a tight fit beyond 10 sites, and each move taken alone meets rule 22's second sentence. But the only effect on moves that README.md gives is a refusal, which moving the site ahead cures. Here a critical site that had a place ends up dark, and no move before its own is refused. It's uncommon. On drawn islands that just fit, making a plan's moves dropped one of its sites from a later plan on 8 of 931 with 30 or 60 sites, and on none of 1,890 with 10 to 20.

### For the owner to decide

README.md or NOTES.md names each of these gaps, so they aren't counted as bugs.

1. **Should a site be able to move back when its backup satellite has a site of its own?** Ku has 5,000 spare, and a critical Clinic of 2,000 that has always used it. Store needs 2,000, and moves to Ku. Moving it straight back gets 409 `priority`, since Main's room is now kept for Clinic in case Ku fails. An older normal site of 1 kbps blocks it too. The ticket gives the room back "so that the site can move back later".
2. **Should two moves be able to do what one may not?** Ku and Ka (band `ka`) have 2,000 spare each. A critical Clinic and a normal Store need 2,000 each, and Store also has `ka`. Moving Store to Ku gets `priority`, but moving it to Ka and then to Ku gets 200 twice. Clinic's move then gets `capacity`.
3. **Should room be kept for a priority site whose work is under way?** Ku has 2,000 spare. A critical Clinic and a normal Store need 2,000 each, and Clinic's horizon is at 26. The plan says that a mast is all that Clinic needs. Store's move gets 200, and Clinic then needs `mast` and `capacity`.
4. **Should a plan say when its search gave up?** The alternatives have 11,000, 18,000, 21,000 and 21,000 spare. Enter 7 critical sites of 3,000, 10 of 5,000, and a normal Store of 100. The critical sites all fit, with 2, 1, 2 and 2 small ones beside 1, 3, 3 and 3 large ones. The plan tells the 17th that it needs `capacity`, just as if there were none, and assigns Store.
5. **Should one move be able to hold up all others for a minute?** At the quotas, with one survey of a site ahead replaced each second, a late site's move got 503 after 60 seconds. The plan's first site waited behind it, and got 503 after 30. With a survey every 5 seconds, both took about 3. Of 40 moves sent at once, 16 got 503 and moved nothing.

### What else was tried, and found right

- 8,752 random islands of up to 10 sites on up to 4 alternatives, against a separate model that tries every way. That covered plans, prospects, lists of work, upgrades and about 65,000 moves, with every refusal code, arcs at and across north, and margins met exactly.
- 713 islands of 12 to 2,000 sites, on up to 49 alternatives. Entering each upgrade gave its plan, and none left a site dark beside room that was on offer and within reach. The slowest took 11 seconds.
- Odd names, numbers, ids, page markers and bodies. Nothing panicked or got 500. Two refusals are only less helpful than the rest: renaming to a taken name gets 409 with no `name_taken` code, and a NUL in a name gets 400 with no field.
- Strangers and each role, and a token that's replaced or closed while a move's body is arriving.
- 6,000 moves, edits and plans from 32 callers at once, and killing the server three times during moves. Each satellite's spare plus its sites' bandwidth stayed the same.
