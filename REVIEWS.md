# Reviews

Since these were written, bugs 1 to 3 have been mended, and so have questions 1 and 10. The other questions stay as they are, and README.md lists them under Limits.

## 2027-01-08, at 5eccaa6

I tried the built page in Chromium, with real key, mouse and touch events.

- On 300 random days, a model of my own agreed with every result and total weight, and with the moves and ways of 645 failing legs. The days had strip limits at and beside the takeoff weight, refueling, blanks and loads left behind.
- I found nothing wrong with 24 spellings of a strip limit, a stop dragged in the middle of an entry, double clicks, two tabs, the Back button, printouts or a phone's screen. Nor with a file that's cut short, opened twice, or opened over a sheet and then undone.
- An edit to a day of 20 legs and 200 loads took under half a second.

### Bugs

Each starts from the sample.

**1. A figure that she types again after Ctrl+Z is ignored, and the leg passes without it.**

- Input: type 3300 in Akiachak's **Strip limit**, and press Enter. Leg 2 fails. Stay in the field, and press Ctrl+Z, which blanks it. Type 3300 again, and press Enter.
- Right answer: leg 2 fails by 34 lb. README.md says that a figure counts once she presses Enter or leaves its field, and that a takeoff over its strip limit never passes.
- What it did: the field shows 3300, and leg 2 **passes** at 3,334 lb. When she leaves the field, by Tab, a click or **Print**, it goes blank. There's no notice, and the limit isn't saved.
- Other fields do the same. Groceries at 400 shows 400 and counts as 240, so leg 1 passes though it's 16 lb over at takeoff. A burn of 30 on leg 4 counts as 16, so that leg passes though it lands under the reserve. A stop's name is lost too.
- Printing can stand in for Ctrl+Z. Enter 3300, clear the field, and print without leaving it. Then type 3300, and press Enter.

**2. Ctrl+Z after Add stop, Add freight or New day takes back an earlier figure, and not that step.**

- Input: give Akiachak a strip limit of 3300, and press Enter. Leg 2 fails. Press **Add stop**, and then Ctrl+Z, without typing anything.
- Right answer: the new stop goes and the limit stays, as with the **Undo** button. Ctrl+Z is the page's key for Undo, and the new stop was her last change.
- What it did: the new stop stays, Akiachak's limit is erased, and leg 2 **passes**. The focus jumps to the emptied field, but there's no notice. If she then removes the stop by hand, the sheet is saved without its limit.
- Likewise, enter 400 for Groceries, press **Add freight** and then Ctrl+Z: the new row stays, and Groceries is 240 again. Or enter 190 for Pilot, start a **New day** and press Ctrl+Z: the day doesn't come back, and the pilot weighs 150.
- It also happens after a slip, though README.md says that one Undo brings the old figure back. Enter 400 for Groceries, type "9o" for leg 2's burn, and press Tab. Ctrl+Z does nothing. A second Ctrl+Z makes Groceries 240, so leg 1 passes, and the burn is still blank.

### For the owner to decide

These are gaps in a claim, or ones that README.md names. Each may be deliberate, but could hurt her.

1. **Should a move be offered if it unbalances a leg that's heavier than the top of the envelope?** Put Generator in Front seats, and Mail sacks in Middle row at 390 lb. Leg 2 offers "Health aide to Rear row", under "and no other leg breaks". That takes leg 1's takeoff from 46.45 in to 49.29 in, where every row's aft limit is 49. Leg 1 still fails, but no finding mentions its balance.
2. **Should the last stop keep a Refuel that she can't see?** Refuel to 70 gal at Kalskag, and remove Dry fish, Teacher and the last stop. The tick and the figure go out of sight. Rename Kalskag, add a stop and enter a burn of 40. The new leg passes on 70 gal, from a village where she never asked for fuel. The grid does say "Add 34 gal".
3. **Should freight in a row with no weight limit pass?** She can put 440 lb of it beside the pilot, and legs 1 and 2 pass if Groceries is left behind. The page never suggests that, but doesn't warn of it.
4. **Should a leg pass with the pilot out of the front row?** With Pilot in Middle row, and Groceries and Teacher in Front seats, all four legs pass.
5. **Should "Under the takeoff limit by" count from the top of the envelope, when that's lower?** Make the heaviest row 3,500 lb. Leg 1 says 144 lb, though it has room for only 44.
6. **Should an older build be able to open a sheet that has strip limits?** With 3,300 lb at Akiachak, the build at 992fa07 passes leg 2 at 3,334 lb, and gives no warning. So a rollback isn't safe.
7. **Should she be able to get at a saved sheet that can't be read?** The page says so and shows the sample, but the warning goes at her first edit. The old text is then kept under a key that the page never offers.
8. **Are the limits that the page has no field for acceptable?** An aircraft with a zero-fuel weight, one limit for two baggage areas, or tanks at two arms can't be entered in full. README.md says so, but the page says "Every figure is in". I read this from the form, since there's nothing to type.

README.md also says that a killed browser may lose the last minute's changes. An earlier review asked about that, and I didn't try it.

## 2027-01-08, a second look, at ec6997c

The code is as it was, so the two bugs above still stand. I tried the built page in Chromium, where the first review hadn't looked.

- On 240 random aircraft, a model of my own agreed with the result, weights and balance points of all 583 legs, and each column's point was on the right side of its envelope. They weighed from 900 to over 55,000 lb empty, and had negative arms, notched envelopes and fuel of 5 to 8 lb a gallon.
- About 5,800 random steps on both screens, at three widths, made no panic, and no field differed from the saved sheet. They had slips, drags by mouse and by key, Undo and Redo, and left out Ctrl+Z in a field.
- I found nothing wrong with storage that's blocked or full, switching tabs in the middle of an entry, five locales, odd names, or nine odd files. Nor with PDF printouts of 3 to 20 legs, or one from dark mode.
- The slowest edits that I could make were on days where every load has four moves that work. They took 0.4 s for 12 legs and 60 loads, and 7 s for 20 legs and 200 loads. I don't count that as a bug, since no small plane has such a day.

### Bugs

**3. The grid jumps when she ticks Leave behind, so a click to take that back leaves another load behind.**

- Input: open the sample in a window of 1,366 by 768 px, and scroll down 360 px, so that the loads and the foot of the chart both show. Click Generator's **Leave behind**. A second later, click again without moving the mouse.
- Right answer: Generator is back aboard, nothing is left behind, and leg 3 fails again. README.md says that the page never leaves a load behind unless she asks. left_behind.tests says that "the grid stays put as the line appears, so a second click can't tick another load".
- What it did: the first click moves the grid up by 23 px, and the second ticks **Dry fish**. Both loads stay behind, 255 lb in all, and all four legs **pass**. Both rows do say "Left behind", but the line that names them is scrolled out of sight.
- Unticking jumps the other way. With only Generator ticked, two clicks on its tick leave **Outboard** behind in its place, and all four legs pass.
- In that window it happens when the page is scrolled by 200 to 500 px. It also happens at 1,280 px wide, and by touch at 820 and 1,180 px, where the jump is up to 32 px. It didn't at 1,440 or 1,920 px, or with a quick double click.

Bug 2 has one more case. Change the sample's empty weight, press **Enter my own aircraft**, and then Ctrl+Z. Nothing comes back, though README.md says that one Undo brings it all back.

### For the owner to decide

README.md names or implies each of these, and each could hurt her. They start from the sample, and go on from the eight above.

9. **Should the sheet outlast a browser that's killed?** I changed the pilot's weight, gave Akiachak a strip limit of 3,300 lb seven seconds later, and killed the browser 30 seconds after that. The page came back with the new weight but no limit, so leg 2 passed at 3,334 lb, with no warning. Killed after 75 seconds, it kept both.
10. **Should a way say that it means draining fuel?** Put Teacher in Front seats. At Akiachak, refuel to 62 gal and set a strip limit of 3,300 lb. Leg 2 first offers "Take off from Akiachak with 53.3 gal", as "8.7 gal less". But she lands there with 59. The way, its notice, the leg's report and the leg's printed line don't mention draining, and only the grid and the stop's card do, once she has taken it. If she just buys no fuel, she's 34 lb over.
11. **Should a strip limit above the aircraft's get a notice?** Type 33000 for 3300 at Akiachak. It's accepted without a word, and leg 2 passes at 3,334 lb.
12. **Should renaming a stop ask for its burns again?** Rename Kalskag to Aniak. Leg 4 still passes on Kalskag's burn of 16 gal. That's right for a spelling, but typing over a name is also the quickest way to change the route.
