# Bush Flight Load Sheet

A load planning grid that follows a small plane's weight and balance through a day of village stops. It runs in the browser, with no server. It's written in Stet, whose pages are experimental, and has been tried only in Chromium.

It's a planning aid, and an aircraft's approved papers have the last word. The sample aircraft, the Jackalope J-6, doesn't exist.

## Using it

    stet run --watch    # serves it at http://127.0.0.1:8080, with Node 22.15 or later
    stet prove && stet test

It opens on a mail run whose third leg lands tail-heavy. Point at a move to see it on the chart, and press **Move** to make it. To plan a day of your own:

1. Under **Aircraft**, press **Enter my own aircraft**, and copy in the figures from its papers.
2. Press **New day**, and name the stops.
3. Add each passenger and piece of freight, and each leg's fuel. A figure counts once you press Enter or leave its field.
4. If a leg fails, choose it to see why, and which moves would mend it. You can also drag loads between compartments.

The sheet is kept in the browser, and can be printed or downloaded. Undo goes back as far as the last reload, or the last change from another tab.

## The rules

- **A load counts on exactly the legs between its pickup and its drop-off.** It has one compartment for that whole ride.
- **A leg passes only if both its takeoff and its landing are within limits.** Those are the weight limits and the balance envelope, and also each compartment's weight limit and seats, the tanks' capacity and the fuel reserve. A point exactly on a limit is within it. The arithmetic is exact, except that fuel's weight is rounded up to a tenth of a pound.
- **A missing weight prevents a pass.** So does a missing compartment, fuel figure or aircraft figure, and a weight can't be zero. Only a row of seats may have no weight limit. A load with no drop-off after its pickup holds up every leg.
- **Suggested moves never break another leg.** Nor does one break a further limit on a leg that already fails, though it may take that leg further past a limit that's already broken. The pilot is never moved, nothing goes into a row whose seats are all taken, and a load stays put while it rides a leg that's incomplete.

The brief left these open:

- Fuel carries over from leg to leg, unless **Refuel** is ticked. A burn belongs to a pair of stops, so a new route asks for new burns.
- Balance limits run in straight lines between the rows entered. The lightest row holds for that weight or less, and nothing passes above the heaviest.
- Units are pounds, inches and gallons. Fuel has one arm, and there's no zero-fuel weight, no limit shared by several compartments, and no check of bulk.

## What's proved, and what's only tested

These are proved for every aircraft and day, for calls that return. It isn't proved that nothing panics.

| Proved | In site/src |
|-|-|
| A load is aboard on just the legs from its pickup to its drop-off. | day.stet |
| A leg is weighed exactly when it has its fuel and a pilot, every load has a route, and each one aboard has a weight and a compartment. Its totals add up the empty aircraft, the fuel and just the loads aboard. | weighing.stet |
| A point is called inside the envelope exactly when it's between the lines, and never when it's heavier, further forward or further aft than every row. | envelope.stet |
| A leg passes exactly when it has been weighed and keeps all the limits above. It never passes with an unweighed load aboard. | verdict.stet |
| Each suggested move makes its leg pass, and every leg that passed still does. | moves.stet, suggestions.stet |

The rest is only tested:

- The small sums that those claims share with the code: one load's weight and moment, what's in one compartment, and the fuel that's left and carried over. A separate model checks the results on 300 random days.
- Reading the compartments and the envelope's rows from the papers.
- Which moves are held back, and their order. It's proved that the search lists every move that `moves.works` accepts, but only tests say that it accepts enough.
- All that the page shows and does: figures, sentences, charts, edits, saving and undo.

## The code

The rules are in the files above, with units, papers, aircraft, fuel, edits and sheet. None has a var or a view. state.stet holds the open sheet, app.stet is the page, and site/styles has its styles.

It uses Stet's look, data_table, sortable, undo, uploads, icons, tabs, dialog, toasts, tooltips and shortcuts. These parts might have fitted, and were left:

- data_table's `grid` shows a field only while it's being edited, and here a blank field has to stand out. Sorting is off, since a sorted row jumps away as it's edited.
- combobox and menus aren't needed for lists as short as a day's stops, where a phone's own select is quicker.
- panes and zoomable aren't needed, since the charts scale to fit every point.
