# Bush Flight Load Sheet

A load planning grid that follows a small plane's weight and balance through a day of village stops. It runs in the browser, with no server. It's written in Stet, whose pages are experimental, and has been tried only in Chromium.

It's a planning aid, and an aircraft's approved papers have the last word. The sample aircraft, the Jackalope J-6, doesn't exist.

## Using it

    stet run --watch    # serves it at http://127.0.0.1:8080, with Node 22.15 or later
    stet prove && stet test

It opens on a mail run whose third leg lands tail-heavy. Point at a move to see it on the chart, and press **Move** to make it. To plan a day of your own:

1. Under **Aircraft**, press **Enter my own aircraft**, and copy in the figures from its papers. That clears the day too.
2. Name the stops, and enter your weight and your fuel reserve. **New day** keeps both figures for next time. If a strip is short or soft, give its stop a **Strip limit**.
3. Add each passenger and piece of freight, and each leg's fuel. If a passenger keeps a bag with her, add it to her weight, since as freight it would take a seat. A figure counts once you press Enter, leave its field or the page, or print.
4. If a leg fails, choose it to see why, and which moves would mend it. You can also drag loads between compartments.
5. If no move would, choose one of the ways to lighten it, or tick **Leave behind** on a load yourself. A bar under the list says when there's more to scroll to.

The sheet is kept in the browser, and can be printed or downloaded. Undo goes back as far as the last reload, or the last change from another tab. A tab that has missed such a change catches up when you come back to it. Failing that, it turns down your next edit, says so, and shows the newer sheet.

## The rules

- **A load that's left behind counts on no leg.** It takes no seat, isn't in the cabin or any suggestion, and its blanks hold up no leg. A line by the legs' tabs and on the printout names every such load, and its pickup stop lists it under "Leave". **New day** keeps it, still ticked and with no stops. The pilot can't be left.
- **Every other load counts on exactly the legs between its pickup and its drop-off.** It has one compartment for that whole ride.
- **The page never leaves a load behind unless she asks,** by its tick or by a way's button.
- **The tick that she clicks stays under the pointer,** ticking or unticking, at any window size and however far she has scrolled. That goes for **Refuel** too. Where the page can't scroll far enough for it, there's blank space above the grid or at the page's foot until her next tick.
- **A leg passes only if both its takeoff and its landing are within limits.** Those are the weight limits and the balance envelope, and also each compartment's weight limit and seats, the tanks' capacity and the fuel reserve. A point exactly on a limit is within it. The arithmetic is exact, except that fuel's weight is rounded up to a tenth of a pound.
- **A takeoff that's heavier than its stop's strip limit never passes.** The finding, the margin, the charts' takeoff line and the ways to lighten the leg all go by that figure. Landings don't, so the last stop's affects no leg. Where it's blank, the aircraft's takeoff limit applies, and a sheet with no strip limits is judged by the aircraft's alone.
- **A strip limit never raises the aircraft's takeoff limit.** If it's the higher of the two, it's kept and printed, but the leg is judged, worded and charted by the aircraft's. A takeoff that's over both gets one finding for them, about the lower.
- **A strip limit belongs to its stop's card,** and not to the village's name. It goes with the card when that's dragged, and is printed there. **New day** keeps the last stop's for the stop where she now starts.
- **A missing weight prevents a pass.** So does a missing compartment, fuel figure, reserve or aircraft figure. A weight or a burn can't be zero, and a saved burn of 0 counts as missing. The reserve may be 0. Only a row of seats may have no weight limit. A load with no drop-off after its pickup holds up every leg.
- **Every entry counts, whatever came before it.** Once she has entered a figure, the one in its field is the one that counts.
- **Undo, by key or button, takes back her last change and no other.** Ctrl+Z does just what **Undo** does, and Ctrl+Shift+Z what **Redo** does, in a field too. The one exception is a field with typing that she hasn't entered. There Ctrl+Z only puts back what the sheet has, and Ctrl+Shift+Z does nothing. The browser's own Undo and Redo never change a field that she isn't in.
- **An entry that's turned down leaves its figure missing.** A notice names the field and says what it takes, and one Undo brings the old figure back. The exceptions are a strip limit and the weight limit of a row of seats, which a blank would lift, so each keeps what it had. So does the limit of a compartment whose seats are still blank.
- **No figure of the sample's counts for her own aircraft.** **Enter my own aircraft** blanks the papers, and starts a day of two unnamed stops, with no fuel, burn or reserve. Only the pilot stays, in the same compartment and with no weight. One Undo brings it all back.
- **A row's freight takes one seat,** however many pieces there are. In a compartment with no seats, it takes none.
- **Suggested moves never break another leg.** Nor does one break a further limit on a leg that already fails, or take that leg further past a limit that's already broken. The pilot is never moved, no freight goes into a row that has no weight limit, and a load stays put while it rides a leg that's incomplete. She may still make those moves herself.
- **Each way to lighten a leg makes it pass, and harms no other.** No leg may break a limit that isn't listed as broken now, or go further past one that is. Balance is judged by the distance past the limit, in the hundredths of an inch that the page shows. A load or a fuel figure that counts on an incomplete leg isn't tried.
- **No suggestion takes another leg past a balance limit, or further past one, however heavy that leg is.** A takeoff or landing that stays heavier than the top of the envelope is held to the heaviest row's forward and aft limits. It must end within them, or no further past the same one than it is now. Ways compare that distance rounded up to a hundredth of an inch, and moves compare it exactly. No result or finding goes by it.
- **Ways are offered when a leg fails and no single move works.** Less fuel comes first. It lowers the figure that the leg's fuel comes from to the most that works, and every leg on that fuel has to land with its reserve. Then come the first five ways to leave one load, or two that don't work alone. They're in order of fewest passengers, fewest legs left failing, least weight, and then the grid.
- **She's told when she has to drain fuel.** When a way's fuel is less than she lands at that stop with, its note and its notice say how much. So do the report and the printed line of any leg that takes off with less than the last one left, and so do the grid and the stop's card. That fails no leg. Where either amount is unknown, nothing is said.

The brief and the tickets left these open:

- The browser's own Undo, from its menu, only takes back typing that she hasn't entered. Its Redo does nothing, and nor does Ctrl+Y.
- Fuel carries over from leg to leg, unless **Refuel** is ticked. More than the tanks hold fails every leg that it carries over to. A burn belongs to a pair of stops, so a new route asks for new burns. A stop that becomes the first asks for its fuel, unless **Refuel** was ticked there.
- Freight that joins other freight takes no further seat, so that may be suggested even if the row is short of seats on another leg. The move says that the leg still fails.
- Loads that share a name get their weight and stops beside it, in the moves, the ways, the "Left behind" line and each stop's list.
- Less fuel and leaving a load are never offered together as one way.
- When no way works, the advice leaves out less fuel if any leg on the same fuel is short of its reserve.
- Balance limits run in straight lines between the rows entered. The lightest row holds for that weight or less, and nothing passes above the heaviest.
- Units are pounds, inches and gallons.

## Limits

The owner has chosen to leave these as they are. REVIEWS.md has a case of each, under the number given.

- **The last stop keeps a Refuel that she can't see** (2). Its tick and its figure count again once there's a leg from that stop, even if she has renamed it.
- **Freight that she puts in a row with no weight limit passes,** with no warning (3). Only the seats, the total weight and the balance hold it back.
- **A leg can pass with the pilot in any row of seats** (4). The page doesn't know which has the controls.
- **"Under the takeoff limit by" ignores the top of the envelope** (5). Where that's lower, the leg has less room than it says. A takeoff above it still fails.
- **Going back to an older build isn't safe** (6). One from before **Strip limit** opens the sheet without a warning, and may pass a takeoff that's over one.
- **She can't get at a saved sheet that can't be read** (7). The page says so and shows the sample, but that warning goes at her first edit. The old text stays in the browser's storage, and the page never offers it.
- **Some aircraft can't be entered in full,** though the page says "Every figure is in" (8). Fuel has one arm, and there's no zero-fuel weight, no limit shared by several compartments, and no check of bulk.
- **A browser that's killed may lose the last minute's changes,** with no warning (9). If one was a strip limit, its leg may pass without it.
- **A strip limit that's above the aircraft's gets no notice** (11). So 33000 typed for 3300 is accepted, and limits nothing.
- **Renaming a stop keeps its burns** (12). If she types another village over it, she has to enter them again herself.

## What's proved, and what's only tested

The rules below are proved for every aircraft and day. Each heading names the files in site/src that have its claims. They all share two gaps:

- **The proofs are about the sheet, and not the screen.** It's only tested that what she types gets into the sheet, that a button acts on its own row, and that the page shows the right answer under the right leg. So are the wording, the charts, the printout, saving, Undo and its keys, and that a tick stays put.
- **It isn't proved that the code always finishes.** A proof says nothing if the code panics or runs forever, or if a helper in its claim does.

**The aircraft** (aircraft, envelope, papers, sheet)

- The aircraft has just the figures that she entered. Its papers are turned down exactly when a figure that's needed is missing, or the balance limits contradict themselves.
- Starting her own aircraft keeps no figure of the sample's. It leaves blank papers, two blank stops, no burn or reserve, and only the pilot, in the same compartment and with no weight.

**Weighing a leg** (day, fuel, weighing)

- A load that's left behind is aboard on no leg. Every other is aboard on just the legs from its pickup to its drop-off.
- A leg takes off with the fuel that she entered, at the first stop or where she refuels, and otherwise with what the leg before left. It lands with that less its burn, or with none. The fuel to add or drain at a stop is the difference between landing there and taking off. There's some to drain exactly when both are known, and she lands with more.
- A leg is incomplete exactly when something that it needs is missing. It needs papers that aren't turned down, a pilot, its fuel, a burn above 0, a reserve, and a weight and a compartment for each load aboard. It also needs a pickup and a later drop-off for every load that isn't left behind. Which blanks she's asked to fill in is only tested.
- A leg's totals add up the empty aircraft, the fuel and just the loads aboard, each at its full weight and its compartment's arm.

**Passing** (envelope, verdict, checking)

- A leg passes exactly when it's complete and within every limit: the takeoff and landing weights, the envelope at both, each compartment's weight and seats, the tanks and the reserve. The limits listed as broken are just those that are.
- A takeoff that's over its stop's strip limit, or over the aircraft's limit, never passes. Landings ignore the strip limit.
- No leg passes with an unweighed load aboard, with freight in a row that people fill, or on fuel that's left from more than the tanks hold.
- A point is called inside, forward, aft or too heavy for the envelope exactly when it is. Its margin is its distance from the nearer limit, rounded down to a hundredth of an inch.

**Moves** (moves, suggestions, sheet)

- A suggested move makes its leg pass, and every leg that passed still does.
- A leg that already fails breaks no new limit, and goes no further past one.
- No move shifts the pilot, sends freight where there's no weight limit, or shifts a load that rides an incomplete leg.
- Every move that meets those three rules is listed.
- The moves that leave the fewest legs failing come first, and then those with the most inches to spare. That the inches are right is only tested.
- Making a move changes one load's compartment, and nothing else.

**Ways to lighten a leg** (ways, offers, sheet)

- Each way offered makes its leg pass, and every leg that passed still does.
- A leg that already fails breaks no new limit, and goes no further past one. Here balance is compared in hundredths of an inch.
- A way either lowers the leg's fuel, with every leg on that fuel keeping its reserve, or leaves one or two loads that are aboard. It never leaves the pilot, or changes fuel or a load that counts on an incomplete leg.
- Taking a way sets that one fuel figure or ticks those loads, and changes nothing else.

The first three hold because each way is checked in full, on every call, and dropped if it fails. **Finding the ways is only tested:** that none is missed, that the fuel is the most that works, that no pair has a load that works alone, and that the right five come in order. So "Neither less fuel nor leaving one or two loads would do" isn't proved. Nor is it proved that ways are offered just when no move works.

**Both moves and ways** (envelope, moves, ways, suggestions, offers, move_list, way_list)

- Each previews its leg as it would be, and says rightly which other failing legs it mends.
- Their lists can change the sheet only by making a move or taking a way, if Stet's experimental model of pages is right. Dragging a load isn't a suggestion, and may break a leg.
- A takeoff or landing that's in balance stays so, on every leg that can be weighed. One that's heavier than the top of the envelope ends within the heaviest row's limits, or no further past the same one. For ways, that's in hundredths of an inch, rounded up.

**Changing the day** (edits)

- A new day has just the pilot and the loads that were left behind. Those loads lose their stops, and keep all else. Its first stop has the old last stop's strip limit, and its second has none. It isn't proved that it clears the fuel and the burns, or keeps the reserve.
- A new route loses no load, changes no weight or compartment, and sends no passenger or freight to another stop. Each stop keeps its strip limit. That a drag or a removal asks for the right route is only tested.
- A stop that becomes the first has no fuel figure, unless **Refuel** was ticked there. A stop that becomes the last keeps its **Refuel** and its figure out of sight, and they count again once there's a leg from it.
- An added stop's leg has no burn, and an added load rides every leg with no weight.
- A move, a new route, an added load and a new day leave no further load behind. That no other edit does is only tested.

**Checked as the page runs,** whenever a sheet is changed or read: each figure is in its range, one pilot flies every leg, and loads name only stops and compartments that exist. So is that each load has an id of its own, which keeps a move or a way to the loads that it names.

**Everything else is only tested,** such as the sample's "fictional" mark. The widest tests are these:

- model.tests has a plain model that shares no functions with the rules. On 1,900 random sheets, they have to agree on every total, margin, broken limit and result, and on the whole list of moves. 1,300 of those have an aircraft and a route of their own, with tenths, refueling and blanks. In 300 loads may be left behind, and in another 300 stops may have strip limits. 300 of the rest have one very heavy leg. Another test puts in the wildest figures that can be typed.
- way_model.tests has that model fly the whole day again for every tenth of a gallon, load and pair. On 1,500 sheets, the search has to find the same ways in the same order, and on 750 more, the offers have to match.
- page_model.tests opens 60 sheets in the page, and compares its results, totals, marks, moves and ways with the model's. It also sees each kind of limit fail a leg by itself, and compares all that's said of draining.
- typing.tests and undo_keys.tests draw runs of entries, slips, printouts and Undo keys, and steady.tests draws ticks and scroll positions at six window sizes. No test can reach the browser's Edit menu, so its Undo was tried by hand.

## The code

The rules are in the files above, apart from move_list and way_list, and in units and ids. shortlist.stet is the quick search for ways, whose speed was measured by hand. None has a var or a view. state.stet holds the open sheet, figure_fields.stet has the fields that every figure has to be typed in, typing.stet finishes or takes back what's typed in any field, steady.stet keeps a tick in place, app.stet is the page, and site/styles has its styles.

A saved day is at version 2, since its reserve may be missing. Version 1 is upgraded as it's read, and sheet_v1.json is the tests' copy of one. A build that knows only version 1 turns down the newer sheets. A sheet from before **Leave behind** opens with no ticks. A build from before then ignores the ticks, and counts those loads again. Likewise, a sheet from before **Strip limit** opens with none. A build from before then ignores them, so it may pass a takeoff that's over one, and it drops them at its next save.

A claim that calls a helper changes along with it. So give such a helper a claim of its own, and keep the spec functions and the model apart from the code that they check.

It uses Stet's look, data_table, sortable, undo, uploads, icons, tabs, dialog, toasts, tooltips and shortcuts. These parts might have fitted, and were left:

- data_table's `grid` shows a field only while it's being edited, and here a blank field has to stand out. Sorting is off, since a sorted row jumps away as it's edited.
- combobox and menus aren't needed for lists as short as a day's stops, where a phone's own select is quicker.
- panes and zoomable aren't needed, since the charts scale to fit every point.
