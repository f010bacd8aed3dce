# Currents Around Your Islands

An invented ocean on a turning world, drawn in the browser by WebGPU. Wind pushes the water and the planet's spin deflects it. Within a minute it organizes into great loops, with swift currents along their western edges that carry ribbons of warm water toward the poles. None of that is scripted: it comes from 224 by 112 cells that pass water and heat to their neighbors, an hour at a time.

- **Land** and **Sea** (L, S) paint and dig the coast. **Wind** (W) lays a belt of wind that blows the way you drag.
- **Dye** (D) pours from any harbor or shore, or into the open sea, and sets a raft adrift.
- **Canoe** (C) draws the quickest passage between two islands, and the often different way home. Water that's too swift for the canoe is striped in black and white, and if a harbor has no passage, the canoe uses a landing nearby.
- **Hold route**, beside the Canoe's Paddling, keeps those two lines, and says how long they take at another speed or in other currents. A held route needn't be the quickest.
- **Spin** slows, stops or reverses the planet. Turn it backward, and the swift currents move to the eastern shores.
- The sea's color shows its **warmth**, **speed** or **height**. There are five maps to start from, Undo takes back a change, P pauses, and the browser keeps your map between visits.
- **Rename** changes the map's title and its harbors' names. **Save map** and **Open map** keep an ocean in a file, and **Save chart** prints it as an SVG picture.
- Without a mouse, Tab reaches a pointer on the map. The arrows move it, and it presses while Space or Enter is held.

To run it:

    stet run                # serves it at http://127.0.0.1:8080
    stet prove
    stet test               # takes some minutes, since the page's tests draw in software

## Its rules

Each rule says which part of it is proved. Three gaps are shared by them all:

- The proofs stop short of the picture. That the page and the chart draw the coast and the lines that they're given, and print the right days and miles, is only tested.
- The proofs are about one tab. Another tab's change can close any harbor, even one that this tab's voyage uses, and so can Undo or Redo of that change.
- The proofs say nothing of a call that panics. One rule is checked at run time, and would panic: that a map which is opened, or brought back by Undo or Redo, has enough sea. It's tested that each ready-made map has, and that a map in the browser's storage without it is refused.

**The ocean's total water never changes.** This is proved for every way of changing the water, including redrawing the coast. It's also proved that no cell holds less than nothing, and that land holds none. (water.stet)

**No water crosses land.** (water.stet, ocean.stet, world.stet, hand.stet, rafts.stet)

- It's proved that as time goes by, any sea that land walls off keeps exactly the water that it had, and that no current runs into land or out of it.
- Changing the coast or opening a map shares the water out again, even across land, since painting isn't flow. It's proved that nothing else that the mapmaker does can.
- It's proved that the map's coast is always the one that holds the water, through painting, Undo, Redo and opening a map, and that each change to it is flagged for redrawing. That a stroke or an Undo gives the right coast is only tested.
- It's proved that a drifting raft never goes onto land or through a wall of it, even a wall whose cells meet only at their corners.
- These are only tested: that water and rafts do move as the currents say, that a raft slides round a cape and doesn't stick on it or go over it, that it's launched on its harbor's side of the land, and that dye doesn't cross land.

**The spin deflects flow in opposite directions in the two hemispheres.** (spin.stet, currents.stet, currents_proof.stet)

- It's proved that the deflection is to the right of the flow in the north and to its left in the south, that a backward spin swaps them, and that there's none on the equator or without spin. That covers any flow from an inch or two an hour to well over the ocean's top speed.
- It's proved that where the sea is level and calm, a current that runs due north, south, east or west is turned its hemisphere's way, in every row and at every spin. That covers any current from a foot an hour to the top speed.
- That the turn survives the rest of the hour's step, and that the ocean is given the spin that's chosen, are only tested.

**A suggested passage never uses a current stronger than the canoe can overcome.** (canoe/, world.stet, draw/overlay.stet)

- It's proved that a passage, held or not, is only ever drawn while it's safe on the present coast, in the present currents and at the chosen speed. The page checks it on every frame, and it's proved that the check doesn't withdraw one that can still be paddled.
- Safe means that every cell that it touches is sea, with water slower than the canoe at its middle, sides and corners, even where that current would help. That the flows at the sides and corners are worked out right, and that no water between those places is faster, are only tested.

**The passage is the quickest, unless its route is held.** This is proved for the moment when it was planned, between the landings that were chosen. (canoe/, world.stet)

- A passage is made of short legs, each in one of sixteen directions. It's proved that a leg is allowed exactly when the rectangle round it is sea that's no faster than nine tenths of the canoe's speed.
- It's proved that the search always ends, that it finds a passage of allowed legs whenever there's one, and that no other such passage is quicker.
- It's proved that an allowed leg's time is right to within half a minute plus one percent, for a canoe that holds its line in the mean of the currents at the leg's two ends.
- It's proved that the page asks for a new plan when the coast, the voyage's harbors or the speed change, and once in every three days of the ocean's time. That it gets one is only tested.
- **While it's playing, nothing is proved of how good a plan still is in the present currents,** except that it's safe. Its lines, days and landings, or its "No passage", can be three days old, and can then be far from the best.
- It's proved that the passage runs from a landing of the first harbor to one of the second, and home between the same two. Among the landings that were found, no pair with fewer steps has a passage, and "No passage" means that no pair has one.
- It's proved that the harbor itself is always among those landings, and that land walls none off from it. That they're just the ones that the rules under Landings give, with the right steps, and how a tie is broken, are only tested.
- It's proved that pouring dye or picking a harbor never closes one that the voyage uses. That a click picks the right island and harbor is only tested.

**Once a paused page has made its plan, it gives the same passages, landings and days as its chart.** (world.stet, hand.stet, canoe/voyage.stet, print/snapshot.stet)

- It's proved that while it's paused, the page goes on asking until its plan is for the same harbors, speed, coast and hour as the chart's, and that neither time nor anything that she does changes the currents without a new hour or coast to show for it.
- That the planner is told of the pause, and that the two then give the same answer, are only tested.

**A held route never shifts to another line, and its days are those of the lines that are drawn.** (canoe/route.stet, canoe/voyage.stet, world.stet, hand.stet, print/snapshot.stet)

- It's proved that only the switch starts to hold a route, that it's the one that was shown, and that nothing changes its lines or landings while it's held.
- It's proved that the page and the chart are given just those lines, timed in the present currents at the chosen speed. They're given none only if the rectangle round one of its legs has land, or water within a hundredth of a knot of the canoe's speed or swifter.
- It's proved that the route is let go when either of its harbors moves or closes, or she opens a map. Nothing else lets it go but the switch, another voyage, and Undo or Redo of opening a map.
- It's proved that the switch changes neither the map, nor Undo and Redo, nor the planned passage, which is what's shown while it's off.
- These are only tested: that Undo knows which of its steps opened a map, that another tab's new map is told apart from its change to this one, that a leg's time is right in a current over nine tenths of the canoe's speed, and that no file keeps the hold.

**Pouring dye or picking a harbor never closes one that she named.** (world.stet, harbors.stet)

- It's proved that each named harbor is left just as it was, that a new one is refused only when there are 14 and each is named or in the voyage, and that the Canoe's click then leaves the voyage alone.
- These are only tested: which names count as her own, that it's the oldest of the others that closes, that she's told of a refusal, and the order in which Undo and Redo close harbors.

**No stroke moves a harbor by 9 cells or more, however it's drawn.** It's proved that after every move of a stroke, each harbor is under 9 cells from where it was when the stroke began. That the distance is measured right, and which shore it goes to, whether it leaves a pond and whether it closes, are only tested. (hand.stet, world.stet, harbors.stet)

**Undoing or redoing a stroke never closes a voyage's harbor that still has its shore.** For a stroke that was made in this tab, it's proved that such a harbor stays open, and that the voyage keeps its two ends. That a stroke is told apart from the opening of a map, and what becomes of the other harbors, are only tested. (world.stet, harbors.stet)

**Every map that she saves opens again as exactly that map, and no file crashes the page.** (map_file.stet, flaws.stet, saved_map.stet)

- It's proved that any map which the rules under Map files allow is read back from its file exactly, if that's within the limit on size. Only the harbors' inner ids are new.
- It's proved that reading a file never panics, whatever it holds, and that one which is accepted holds a map that those rules allow. Which names they allow is only tested.
- These are only tested too: that the page's tools make only maps that are allowed, that the largest is far under the limit, that the file is given the present voyage and speed, that each refusal gives the right reason and changes nothing, and that the wildest allowed maps run.

**On the chart, no current or passage crosses land, and no passage uses a current stronger than the canoe can overcome.** (print/)

- It's proved that no arrow's line touches a cell of land, or a cell whose middle is under 0.1 knots, and that every cell of 1 knot or more has an arrow's line within 4 cells.
- It's proved that any passage on the chart is for the voyage's harbors, and is safe on the present coast, in the present currents and at the chosen speed.
- These are only tested, mostly by reading the picture back: that a voyage which isn't held is shown with its quickest passages, that the lines keep off the smoothed coast, and that arrows follow the flow with the right weight and color.

**The currents start to settle anew only when they should.** It's proved that opening a map, or changing the coast, winds or spin, restarts the count of days, and that nothing else that she does can. That the count is 180 days, and that the page and the chart say so, are only tested. (hand.stet)

Everything else is only tested: the loops and their western currents, heat, names, the rest of harbors and Undo, what the browser keeps, touch and the keyboard.

## Landings

- A harbor's **landings** are the cells of sea that share a side with its island, are at most 10 steps from it, and are fewer steps from it than from the voyage's other harbor. A step goes from sea to sea through a side, however swift. The harbor is itself a landing, at 0 steps.
- An island is land that's joined by sides or corners, without the two rows of ice. A harbor that shares a side with two islands has landings on both.
- Of the pairs of landings that have a passage, the voyage uses the one with the fewest steps in total, so harbors that have a passage keep it. With no such pair, it's "No passage".
- A tie goes to the pair whose first landing is farthest north, and then nearest the map's west edge. If they share that landing, the second decides in the same way.
- Out and home run between that same pair, and the days count only paddling. Harbors don't move, and dye still pours from them.
- A landing that isn't the harbor is a ringed dot on the map, tethered to its harbor. After the days, the news says how far from the harbor it is, at 20 miles a step.

## Holding a route

- The switch can be turned on whenever the passages out and home are shown. It holds those two lines and their landings, even when a quicker way opens up, and the canoe goes on plying them.
- The route stays held as time goes by, with any tool, and as she changes the paddling speed, winds, spin, coast or names, or undoes and redoes those changes. That goes for such changes from another tab too, since all tabs share the map.
- Its days are reckoned as for any passage, on every frame, from the present currents and paddling speed. The news says "Held route". So does the chart, which draws the held lines with their days in its own currents.
- **While land, or a current that the canoe can't overcome, lies across either line, the route is held but isn't shown.** The page and the chart then have no lines, landings or days for it, and say why. The same lines come back as soon as both can be paddled. This is because no passage may cross land or use such a current, held or not.
- A held route may use the tenth of the canoe's speed that a new plan keeps in hand. Its landings and their miles stay as they were, whatever becomes of the shore beside them.
- Turning the switch off gives the quickest passages again. It also turns off when she starts another voyage, when either of its harbors moves or closes, and when another map takes this one's place, even by Undo, Redo or another tab. Only she turns it on again.
- Another tab's map is known by its harbors' inner ids, which are drawn at random when it's opened. So one time in 60,000, a map with both harbors in the very same cells is taken for a change to this one.
- Holding is no step to undo, never costs Redo, and works while paused. Neither map files nor the browser keep it, and each tab has its own.

## Harbors and clicks

- With the Canoe or Dye, a click on an island gives a harbor that shares a side with that island, by the nearest of its shores that isn't a pond's. A pond is water of fewer than 60 cells.
- A click on water goes by its nearest shore, and gives a harbor on an island that this shore touches. It passes over any pond but the one that's clicked. Dye that's 5 cells or more from such a shore goes into the open sea.
- A harbor within 4 cells of that shore will do if it's on the right island and is also close by water, and otherwise one is founded there. A harbor that touches two islands serves both.
- A click on the ice, or on an island with only a pond's shores, gives the nearest shore that isn't a pond's, whatever its island.
- There are at most 14 harbors. To make room for another, the oldest that's neither named nor in the voyage closes.
- A harbor is **named** when its name isn't exactly one of the 119 that the page gives out. So one that she renames "Avanui" isn't.
- If none can make way, no harbor is founded, and a notice says why. Dye is still poured at that shore, with a raft "from the shore", and the Canoe's click leaves the voyage as it was.

## Harbors and strokes

- Where a stroke of land or sea leaves a harbor depends only on the map as the stroke began and the coast that it leaves. A stroke lasts from the press until she lets go, so several strokes can take a harbor farther than one can.
- A harbor that loses its shore goes to the nearest free shore under 9 cells away, measured straight between the middles of cells, and closes if there's none. That may be on another island, but it's in a pond only if the harbor's own cell is in that pond. The oldest harbor chooses first, and a tie goes to the north, and then toward the map's west edge.
- A harbor that a stroke shuts in a pond moves to the nearest free shore under 9 cells away that isn't a pond's. If there's none, it stays, and later strokes treat it as any harbor that was already in a pond, which moves only if it loses its shore. Water of 60 cells or more is no pond, so a harbor can still be shut in a lake.
- Harbors are shown moving as she draws. The voyage ends only if one of its harbors is still closed when she lets go, but a held route is let go as soon as one moves.

## Harbors and Undo

- Founding a harbor is no step to undo, and never costs Redo.
- Undo and Redo of land, sea or wind keep every harbor that was founded since, with its name, and the voyage goes on. Such a harbor follows the restored coast as it would a stroke, and closes only if that leaves it no shore.
- Harbors that the step had moved or closed come back. If a newer one is in just that cell, it moves to the nearest free shore, or shares the cell if there's none. Beyond 14, the voyage's harbors stay, and the others close from the oldest, with named ones last.
- Redo closes again a harbor that its stroke had closed, unless the voyage now uses it and it has a shore to go to.
- A harbor that closed to make way for another wasn't closed by the step, so it comes back only if there's room. But if the step gives it back a name of hers, it comes back like any other.
- Undoing or redoing the opening of a map, or another tab's change, gives that map's own harbors alone.

## Names and spin

- A map has a title, which is at first the ready-made map's. One that the browser kept before there were titles is "My ocean", at 100% spin.
- A name is trimmed, and is one line of 1 to 30 characters. A letter with its accents, or a whole emoji, counts as one. A name of only invisible characters is refused, and so is one with a control character, or with so many accents that it's over 3,000 bytes.
- Harbors may share a name, but a new harbor is never given one that's in use.
- A name follows its harbor when it moves, or closes and comes back. A raft's news has its harbor's present name, or the last that it had.
- The title, names and spin belong to the map, between visits and across tabs. Each name that's changed is one step to undo, and so is a whole drag of the spin. Such a step keeps the harbors and the voyage as a stroke does.
- If one name in the dialog is refused, none changes until it's mended or she cancels.
- Each press of a key on the spin's slider is a step of its own. A ready-made map opens at the present spin.

## Map files

- A file holds the title, coast, winds, spin, harbors with their names and order, the voyage's harbors, and the paddling speed. It's JSON, and is named for the title.
- Opening one gives a fresh ocean under the file's spin, with no dye, and is one step to undo. As with a ready-made map, Undo and Redo bring back the map, but not its voyage or the paddling speed.
- A file is refused, with a reason and no change, if it's damaged or over 1,000,000 bytes, or if it has under a third sea, a hole in the ice, too strong a wind, over 14 harbors, a harbor off the shore, a name that would be refused, a spin beyond 200% either way, a paddling speed outside 1 to 6 knots, or a voyage that isn't between two of its harbors. A spin or a speed between two of its slider's notches is allowed.

## The chart

- It's an SVG picture that depends only on the map, the moment's ocean, the voyage with any route that's held, and the paddling speed. Its groups `land`, `currents`, `passages` and `names` can each be lifted out.
- An arrow is light under half a knot, middling under 1.5 knots, and heavy if it's swifter.
- An arrow is **red** where the water is at least 1.5 °C warmer than the mean of the sea at its latitude, **blue** and dashed where it's at least 1.5 °C colder, and otherwise gray. In gray print, a warm arrow is the dark one with a solid head.
- An arrow ends where its weight or color would change. A short one that's added so as not to miss a swift cell goes by that cell.
- No arrow's line crosses land, or water under 0.1 knots. Every cell of 1 knot or more has an arrow within 4 cells.
- A voyage that isn't held is planned afresh for the chart's own currents, so it may differ from the page's while that's playing. A voyage that has no goal yet isn't shown.
- The currents are "still settling", on the chart and the page, until day 180 of a new ocean, and for 180 days after its coast, winds or spin change, even by Undo or from another tab.
- On the chart and the page, a harbor's name goes on whichever of eight sides is clear of the map's edge, the passages and the other names, if one is.

## Limits

- U+202E, the right-to-left override, is accepted in a name, and draws the news backward. U+2800, the Braille blank, passes as a name.
- The Rename dialog gives its title to a map that another tab has opened meanwhile. A click outside the dialog drops what she typed.
- A canceled touch on Spin is shown, but isn't kept until she does something else to the map.
- Undo keeps 60 steps. Undo of an opening keeps the other map's water and raft.
- Another tab's new harbor costs this tab its Redo. Undo of another tab's change can end a held route.
- A held route can be quicker than the "quickest", or be let go into "No passage", because a plan keeps a tenth of the canoe's speed in hand.

## What the brief left open

- A third of the world has to stay sea, to hold the water.
- Painting redraws the world and isn't flow, so lakes rise and sink with the sea, even those that a stroke doesn't touch.
- The canoe keeps a tenth of its speed in hand, and avoids swifter water even where it would help.
- Old times, or "No passage", may stand while a new plan is made, which takes a third of a second or so. Pausing asks for one, and a held route stays held.
- The browser keeps one map, without its voyage or paddling speed. Opening another replaces it, and Undo brings it back only until the page is closed or reloaded.
- All of a browser's tabs share one map. A change that comes from another tab is a step to undo.
- The map's east edge joins its west edge, and its first and last rows are ice.
- Heat isn't conserved, since the air warms and cools the sea. Dye is only a picture. It fades, and what would be carried over land is lost.
- The physics is a single layer of shallow water, tuned to be lively on a small grid. The miles and days agree with each other, but the planet is smaller and slower than Earth.

## The code

It's all in site/src.

| | |
|-|-|
| grid, places | Cells, and positions among them |
| water, spin, winds, currents, heat, ocean | The simulation, which runs as Wasm |
| canoe/ | Legs, the search, landings, and the voyage with its route |
| atlas, brush, harbors, names, rafts, world | What's on the map |
| saved_map, map_file, flaws, downloads | The map in the browser's storage and in files |
| print/ | The chart, starting from sheet.stet |
| labels | Which side of a harbor its name goes on |
| controls, hand, play, navigator, report | From the page's controls to each frame, and back |
| draw/ | The shaders, starting from scene.stet |
| app, panels/ | The page |
| files that end in _proof | What only the prover reads |

The page uses Stet's look, icons, tooltips, shortcuts, dialog, toasts, uploads and extra/undo. It leaves out extra/zoomable, because a drag on the map paints, and the whole map is meant to be in view.
