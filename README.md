# Bush Flight Load Sheet

This page checks a small plane's weight and balance through a day of village stops. You enter your aircraft, your stops, your loads and your fuel, and it tells you whether each leg is within limits. When a leg isn't, it suggests a load to move or a way to lighten it.

It's a planning aid, and your aircraft's approved papers have the last word. The sample aircraft, the Jackalope J-6, doesn't exist.

The page runs in the browser with no server, and has been tried only in Chromium. To start it, you need Stet and Node 22.15 or later. Run this, and open http://127.0.0.1:8080:

    stet run --watch

## Try the sample

1. The page opens on a mail run of four legs. Leg 3 fails, and its report says "Landing balances 0.15 in behind the aft limit." It lands with 2,971 lb at 49.15 in.
2. Four moves would mend it. The first is "Teacher to Front seats", with 3.66 in to spare. Point at it to see it on the chart, and press **Move**. All four legs now pass.
3. In the grid, change Groceries from 240 to 340 lb, press Enter, and choose leg 1. Its report says "Landing is 14 lb over the limit of 3,500 lb."
4. No move can mend that, so the page lists six ways to lighten the leg. The first is "Take off from Bethel with 63.6 gal". Press **Set fuel**. Leg 1 now lands at 3,499.6 lb, and all four legs pass again.

**Bring back the sample**, at the foot of the page, starts over.

## Check your own day

1. Under **Aircraft**, press **Enter my own aircraft**, and copy in the figures from its papers. That clears the sample's day too. The units are pounds, inches and gallons.
2. Under **The day**, name your stops, and enter your weight and your fuel reserve. If a strip is short or soft, give its stop a **Strip limit**.
3. Add each passenger and piece of freight. If a passenger keeps a bag with her, add it to her weight, since as freight it would take a seat.
4. Enter the fuel at your first takeoff, and each leg's burn. Tick **Refuel** wherever you'll add or drain fuel.
5. Choose any leg that doesn't pass, to see why and what would mend it. A bar under the list says when there's more to scroll to. You can also drag a load to another compartment, or tick **Leave behind**.

The sheet is kept in your browser, and you can print it or download it. Next time, **New day** clears the day, and keeps your aircraft, your weight and your reserve.

## The rules

### When a leg passes

- A leg passes only if both its takeoff and its landing are within the weight limits and the balance envelope. It must also keep to each compartment's weight limit and seats, the tanks' capacity and your reserve.
- A point exactly on a limit is within it. The arithmetic is exact, except that fuel's weight is rounded up to a tenth of a pound.
- Balance limits run in straight lines between the rows that you enter. The lightest row holds for that weight or less, and nothing passes above the heaviest.
- A missing weight, compartment, fuel figure, reserve or aircraft figure prevents a pass, and only a row of seats may have no weight limit. A weight or a burn can't be zero, and a saved burn of 0 counts as missing. The reserve may be 0.
- A takeoff is judged by the lower of its stop's strip limit, if there is one, and the aircraft's limit. Its one finding for them, its margin, its charts and its ways all go by that figure. Landings ignore strip limits, so the last stop's affects no leg. A strip limit is kept and printed even if it's the higher, and belongs to its stop's card and not to the village's name. It moves with the card, and **New day** keeps the last stop's for the stop where you now start.

### Loads and fuel

- A load counts on exactly the legs between its pickup and its drop-off, in one compartment for the whole ride. A load with no drop-off after its pickup holds up every leg.
- A row's freight takes one seat, however many pieces there are. In a compartment with no seats, it takes none.
- A load is left behind only when you tick it or press a way's button, and the pilot can't be. It then counts on no leg, takes no seat and isn't in the cabin or any suggestion, and its blanks hold up no leg. It's named by the legs' tabs, on the printout, and under "Leave" at its pickup. **New day** keeps it, still ticked and with no stops.
- Loads that share a name get their weight and stops beside it, in the suggestions, the "Left behind" line and each stop's list.
- Fuel carries over from leg to leg unless **Refuel** is ticked, and more than the tanks hold fails every leg that it carries over to. A stop that becomes the first asks for its fuel, unless **Refuel** was ticked there. A burn belongs to a pair of stops, so a new route asks for new burns.
- If a leg takes off with less fuel than the last one left, its report, its printed line, the grid and the stop's card say how much to drain. So do the note and the notice of a way that needs it. Draining fails no leg, and nothing is said if either amount is unknown.

### Suggestions

A suggestion is either a *move*, which puts one load in another compartment, or a *way* to lighten the leg.

- Every suggestion makes its leg pass, and harms no other. No leg may break a limit that isn't listed as broken now, or go further past one that is. A takeoff or landing that stays above the envelope must end within the heaviest row's balance limits, or no further past the same one, though no result or finding goes by that. Moves compare balance exactly, and ways compare the distance past the limit, rounded up to a hundredth of an inch.
- No suggestion changes a load or a fuel figure that counts on an incomplete leg. No move shifts the pilot, or puts freight in a row that has no weight limit. You may still make those changes yourself, and dragging a load isn't a suggestion, so it may break a leg.
- Freight may be moved in with other freight even if that row is short of seats on another leg, since it takes no further seat. The move says that the leg still fails.
- Ways are offered when a leg fails and no single move works. Less fuel comes first. It lowers the figure that the leg's fuel comes from to the most that works, and every leg on that fuel has to land with its reserve.
- Then come the first five ways to leave one load, or two that don't work alone. They're in order of fewest passengers, fewest legs left failing, least weight, and then the grid. No way both lowers fuel and leaves a load.
- When no way works, the advice leaves out less fuel if any leg on the same fuel is short of its reserve.

### Typing and Undo

- An entry counts once you press Enter, leave its field or the page, or print, whatever came before it.
- An entry that's turned down leaves its figure missing. A notice names the field and says what it takes, and one Undo brings the old figure back. A limit that a blank would lift keeps what it had instead. That means a strip limit, or the weight limit of a compartment whose seats are blank or more than 0.
- **Undo** takes back your last change and no other, as far back as the last reload or the last change from another tab. Ctrl+Z is **Undo** and Ctrl+Shift+Z is **Redo**, in a field too. Over typing that you haven't entered, Ctrl+Z only puts back what the sheet has, and Ctrl+Shift+Z does nothing.
- The Undo in the browser's own menu only takes back typing that you haven't entered, and never changes another field. Its Redo and Ctrl+Y do nothing.
- **Enter my own aircraft** keeps no figure of the sample's. It blanks the papers, and starts a day of two unnamed stops with no fuel, burn or reserve. Only the pilot stays, in the same compartment and with no weight. One Undo brings it all back.
- A **Leave behind** or **Refuel** tick stays under the pointer as you click it, at any window size and scroll. Where the page can't scroll far enough for that, there's blank space above the grid or at the page's foot until your next tick.
- A tab that has missed another tab's change catches up when you come back to it. Failing that, it turns down your next edit, says so, and shows the newer sheet.

## Limits

- Some aircraft can't be entered in full, though the page says "Every figure is in". Fuel has one arm, and there's no zero-fuel weight, no limit shared by several compartments, and no check of bulk.
- Freight that you put in a row with no weight limit passes with no warning. Only the seats, the total weight and the balance hold it back.
- A leg can pass with the pilot in any row of seats, since the page doesn't know which has the controls.
- "Under the takeoff limit by" ignores the top of the envelope. Where that's lower, the leg has less room than it says, though a takeoff above it still fails.
- A strip limit that's above the aircraft's gets no notice. So 33000 typed for 3300 is accepted, and limits nothing.
- Renaming a stop keeps its burns. If you type another village over it, enter them again.
- A stop that becomes the last keeps its **Refuel** tick and figure out of sight. They count again once there's a leg from it, even if you have renamed it.
- A browser that's killed may lose the last minute's changes, with no warning. If one was a strip limit, its leg may pass without it.
- If a saved sheet can't be read, the page says so until your first edit, and shows the sample. The old text stays in the browser's storage, but the page never offers it.
- Going back to an older build of the page isn't safe. One from before **Strip limit** ignores those limits with no warning, so it may pass a takeoff that's over one, and it drops them at its next save. One from before **Leave behind** counts those loads again, and the oldest turn down today's sheets.

## What's proved, and what's only tested

Stet's prover has shown that these hold for every aircraft and every day:

- **The aircraft** has just the figures that you entered. Its papers are turned down exactly when a figure that's needed is missing, or the balance limits contradict themselves. **Enter my own aircraft** keeps no figure of the sample's.
- **A leg's totals** add up the empty aircraft, the fuel and just the loads aboard, each at its full weight and its compartment's arm. The fuel at takeoff and landing, and the amount to add or drain, follow from your figures.
- **A leg is incomplete** exactly when something that it needs is missing. Otherwise it passes exactly when it's within every limit, strip limits included, and the limits listed as broken are just those that are. A balance margin is the distance to the nearer limit, rounded down to a hundredth of an inch.
- **Each suggestion** makes its leg pass and harms no other, so every leg that passed still does, and whatever was in balance stays so. None touches the pilot, or what counts on an incomplete leg. Its preview is right, and so is its list of the other legs that it mends. Applying it changes only that compartment, that fuel figure or those ticks.
- **Every move** that the rules allow is listed, and no other. Those that leave the fewest legs failing come first, and then those with the most inches to spare.
- **A way** is offered only when no move works. It lowers the leg's fuel, with every leg on that fuel keeping its reserve, or it leaves one or two loads that are aboard. That holds because each way is checked in full on every call, and dropped if it fails.
- **A new route** loses no load, changes no weight, compartment, tick or strip limit, and sends no passenger or freight to another stop. A stop that becomes the first has no fuel figure unless **Refuel** was ticked there. An added stop's leg has no burn, and an added load rides every leg with no weight.
- **New day** keeps no load but the pilot and those that were left behind, and no strip limit but the last stop's.
- **The list of suggestions** can change the sheet only by applying one, if Stet's experimental model of pages is right.

The proofs are about the sheet, and not the screen, and they say nothing if the code, or a helper in a claim, panics or never finishes. Everything else is only tested, including these:

- It's only tested that what you type gets into the sheet, that each button or drag makes the right change, and that the right answer shows under the right leg. So are the wording, the charts, the printout, saving, Undo, and which blanks you're asked to fill in.
- Finding the ways is only tested: that none is missed, that the fuel is the most that works, and that the right five come in order. So "Neither less fuel nor leaving one or two loads would do" isn't proved. Nor is a move's figure for its inches to spare.
- It's only tested that **New day** clears the fuel and the burns and keeps the reserve, and that your other edits leave no load behind.

The widest tests compare the rules with a plain model that shares no functions with them. They check results and moves on 1,900 random sheets, ways on 2,250, and the page itself on 60. The Undo in the browser's menu is out of a test's reach, and was tried by hand.

Whenever a sheet is changed or read, the page checks that each figure is in its range and that one pilot flies every leg. It also checks that each load has an id of its own, and names only stops and compartments that exist.

## For programmers

Run `stet prove && stet test` after a change. The code is in site/src, with its tests beside it, and the styles are in site/styles.

| Files | What they do |
|-|-|
| units, ids, papers, day, sheet, edits | These hold what the pilot enters, and change it. |
| aircraft, envelope, fuel, weighing, verdict, checking | These weigh each leg and judge it. |
| moves, ways, harm, suggestions | These decide what's suggested. harm has the rule that moves and ways share. |
| shortlist | This searches quickly for ways. Its speed was measured by hand. |
| words, findings, suggestion_words, advice | These put results into words. |
| state, app | These hold the open sheet, and lay out the page from the other views. |
| entry_fields, typing, undo_keys, steady | These handle fields, the Undo keys and keeping a tick in place. Use entry_fields for anything that's typed. |

A claim that calls a helper changes along with it, so give such a helper a claim of its own. Keep the spec functions, and the models in model.tests and way_model.tests, apart from the code that they check.

A saved day is at version 2, and version 1 is upgraded as it's read. A sheet from before **Leave behind** or **Strip limit** opens with none of those.

The page uses Stet's look, data_table, sortable, undo, uploads, icons, tabs, dialog, toasts, tooltips and shortcuts. These parts might have fitted, and were left:

- data_table's `grid` shows a field only while it's being edited, and here a blank field has to stand out. Sorting is off, since a sorted row jumps away as it's edited.
- combobox and menus aren't needed for lists as short as a day's stops, where a phone's own select is quicker.
- panes and zoomable aren't needed, since the charts scale to fit every point.
