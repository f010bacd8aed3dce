# Currents Around Your Islands

This is a web page for a mapmaker who wants believable currents for an invented ocean. She paints land and belts of wind on a turning world, and within a minute the water organizes into great loops, with swift, warm currents along their western edges. She can then see where a raft would drift, find the quickest canoe passage between two islands, and print it all as a chart. The currents aren't scripted. They come from 224 by 112 cells that pass water and heat to their neighbors, an hour at a time.

## Try it

You need Stet, and a browser that has WebGPU. Run this in the project's folder, and open http://127.0.0.1:8080.

    stet run

1. A first visit opens the map Twin seas, where a canoe is already plying between Avanui and Korimoa. Press **P** to pause the ocean.
2. Choose **Land**. Midway between those two harbors, drag from just north of the canoe's lines to just south of them. A long island rises in its way.
3. Choose **Canoe**, and click **Avanui** and then **Korimoa**. The map shows the quickest way round your island, and the way home. Below it is a line such as "Avanui to Korimoa: 22.7 days out, 20.3 days home." Your days will depend on your stroke, and on when you paused.
4. Press **Save chart**. The browser downloads `Twin seas.svg`, a picture of your coast, its currents and both passages.

Press P again to let the currents find their way round the island. There's more to try:

- **Sea** digs land away, and **Wind** lays a belt of wind that blows the way you drag. Each tool's key is its first letter.
- **Dye** pours from a harbor, a shore or the open sea, and sets a raft adrift.
- **Paddling** sets the canoe's speed, and water that's too swift for it is striped in black and white. **Hold route** keeps the canoe's two lines, and says how long they take at another speed or in other currents.
- **Spin** slows, stops or reverses the planet. Turn it backward, and the swift currents move to the eastern shores.
- The sea's color shows its **Warmth**, **Speed** or **Height**. There are five maps to start from, and Undo takes back a change.
- **Rename** changes the map's title and its harbors' names. **Save map** and **Open map** keep a map in a file.
- Without a mouse, Tab reaches a pointer on the map. The arrows move it, and it presses while Space or Enter is held.

## What's proved, and what's only tested

Stet's prover has shown, for every input, that:

- The ocean's total water never changes, and none flows across land.
- The spin deflects flow in opposite directions in the two hemispheres.
- A passage never touches land, or a current that the canoe can't overcome, and it was the quickest when it was planned.
- A held route never shifts, and a click never closes a harbor that she named.
- A saved map opens again as it was, and reading a file never crashes the page.

The rules below give the exact terms of these and other proofs, each marked **Proved**. Whatever isn't marked is only tested. That includes the loops and their western currents, heat, most of the rules for harbors, names and Undo, what the browser keeps, touch and the keyboard. All of the proofs share three gaps:

- They stop short of the picture. That the page and the chart draw what they're given, and print the right days and miles, is only tested.
- They're about one tab. Another tab's change can close any harbor, even one that this tab's voyage uses, and so can Undo or Redo of that change.
- They say nothing of a call that panics. A map that's opened, or brought back by Undo or Redo, is checked each time for enough sea, and would panic without it. It's tested that each ready-made map has enough, and that a map in the browser's storage without it is refused.

To check them:

    stet prove
    stet test     # takes about 15 minutes, since the page's tests draw in software

## The rules

### Water and land

- The physics is a single layer of shallow water, tuned to be lively on a small grid. The miles and days agree with each other, but the planet is smaller and slower than Earth.
- The map's east edge joins its west edge, and its first and last rows are ice. A third of the world has to stay sea, to hold the water.
- **Proved:** Nothing changes the ocean's total water, not even a new coast. No cell holds less than nothing, and land holds none.
- **Proved:** As time goes by, any sea that land walls off keeps exactly the water that it had, and no current runs into land or out of it. That water does move as the currents say is only tested.
- Painting isn't flow. Changing the coast or opening a map shares the water out again, so even a lake that a stroke doesn't touch rises and sinks with the sea. **Proved:** Nothing else that she does shares it out.
- **Proved:** The map's coast is always the one that holds the water, and each change to it is flagged for redrawing. That a stroke or an Undo gives the right coast is only tested.
- Heat isn't conserved, since the air warms and cools the sea.
- The page and the chart say that the currents are "still settling" until day 180 of a new ocean, and for 180 days after its coast, winds or spin change, even by Undo or from another tab. **Proved:** Those restart the count, and nothing else that she does can.

### Spin

- **Proved:** The deflection is to the right of the flow in the north and to its left in the south. A backward spin swaps them, and there's none on the equator or without spin. That covers any flow from an inch or two an hour to well over the ocean's top speed.
- **Proved:** Where the sea is level and calm, a current that runs due north, south, east or west is turned its hemisphere's way, in every row and at every spin. That covers any current from a foot an hour to the top speed.
- That the turn survives the rest of the hour's step, and that the ocean is given the chosen spin, are only tested. A ready-made map opens at the present spin.

### Dye and rafts

- Dye is only a picture. It fades, and what would be carried over land is lost.
- A raft is launched on its harbor's side of the land, goes with the currents, and slides round a cape. **Proved:** It never drifts onto land or through a wall of it, even one whose cells meet only at their corners.
- There are at most six rafts, so a seventh takes the oldest one's place. They're rose, lime and violet in turn, and rinsing the sea begins again at rose.

### Passages

- **Proved:** A passage, held or not, is only drawn while it's safe on the present coast, in the present currents and at the chosen speed. The page checks it on every frame, and the check doesn't withdraw one that can still be paddled.
- Safe means that every cell that it touches is sea, with water slower than the canoe at its middle, sides and corners, even where that current would help. That those flows are worked out right, and that no water between them is faster, are only tested.
- A passage is made of short legs, each in one of sixteen directions. A plan keeps a tenth of the canoe's speed in hand. **Proved:** It allows a leg exactly when the rectangle round that is sea no faster than the other nine tenths.
- **Proved:** The search always ends, and finds a passage of allowed legs whenever there's one. At the moment when it's planned, no other between the same landings is quicker.
- **Proved:** An allowed leg's time is right to within half a minute plus one percent, for a canoe that holds its line in the mean of the currents at the leg's two ends.
- **Proved:** The page asks for a new plan when the coast, the voyage's harbors or the speed change, and once in every three days of the ocean's time. That it gets one is only tested. The old answer may stand meanwhile, for a third of a second or so.
- While it's playing, a plan's lines, days and landings, or its "No passage", can be three days old and far from the best. Only its safety is proved then.
- Once a paused page has made its plan, it gives the same passages, landings and days as its chart. **Proved:** It goes on asking until its plan is for the chart's harbors, speed, coast and hour, and nothing changes the currents without a new hour or coast to show for it. That the planner is told of the pause, and that the two then agree, are only tested.

### Landings

- A harbor's **landings** are the cells of sea that share a side with its island, are at most 10 steps from it, and are fewer steps from it than from the voyage's other harbor. A step goes from sea to sea through a side, however swift. **Proved:** The harbor is itself a landing, at 0 steps, and land walls none off from it. Finding the others, and their steps, is only tested.
- An island is land that's joined by sides or corners, without the two rows of ice. A harbor that shares a side with two islands serves both, and has landings on both.
- **Proved:** The passage runs from a landing of the first harbor to one of the second, and home between the same two. Among the landings that were found, no pair with fewer steps in total has a passage, and "No passage" means that no pair has one.
- A tie goes to the pair whose first landing is farthest north, and then nearest the map's west edge. If they share that landing, the second decides in the same way.
- The days count only paddling. The harbors stay where they are, and dye still pours from them.
- A landing that isn't the harbor is a ringed dot on the map, tethered to its harbor. After the days, the news says how far from the harbor it is, at 20 miles a step.

### Holding a route

- The switch can be turned on whenever the passages out and home are shown, even while paused. The canoe goes on plying them when a quicker way opens up, and the news and the chart say "Held route".
- **Proved:** Only the switch starts to hold a route, it's the one that was shown, and nothing changes its lines or landings while it's held. So their miles stay as they were, whatever becomes of the shore.
- **Proved:** The page and the chart are given just those lines, timed in the present currents at the chosen speed. A held route may use the tenth that a plan keeps in hand, where a leg's time is only tested.
- While land, or a current that the canoe can't overcome, lies across either line, the route is held but isn't shown. The page and the chart then have no lines, landings or days for it, and say why. **Proved:** It's hidden only while the rectangle round one of its legs has land, or water within a hundredth of a knot of the canoe's speed or swifter.
- **Proved:** It's let go when either of its harbors moves or closes, or she opens a map. Nothing else lets it go but the switch, another voyage, and Undo or Redo of an opening. Telling which steps opened a map is only tested.
- Another tab's change to this map keeps it, and another tab's new map lets it go. That map is known by its harbors' inner ids, which are drawn at random when it's opened. So one time in 60,000, a map with both harbors in the very same cells is taken for a change to this one.
- **Proved:** The switch changes neither the map, nor Undo and Redo, nor the planned passage, which is what's shown while it's off.
- Neither map files nor the browser keep a hold, and each tab has its own.

### Harbors and clicks

- With the Canoe or Dye, a click on an island gives a harbor that shares a side with that island, by the nearest of its shores that isn't a pond's. A pond is water of fewer than 60 cells.
- A click on water goes by its nearest shore, and gives a harbor on an island that this shore touches. It passes over any pond but the one that's clicked. Dye that's 5 cells or more from such a shore goes into the open sea.
- A harbor within 4 cells of that shore will do if it's on the right island and is also close by water. Otherwise one is founded there.
- A click on the ice, or on an island with only a pond's shores, gives the nearest shore that isn't a pond's, whatever its island.

### Room for harbors

- There are at most 14 harbors. To make room for another, the oldest that's neither named nor in the voyage closes. **Proved:** A click leaves each named harbor, and each of the voyage's, just as it was.
- A harbor is **named** when its name isn't exactly one of the 119 that the page gives out. So one that she renames "Avanui" isn't. Telling which are named is only tested.
- If none can make way, no harbor is founded, and a notice says why. Dye is still poured at that shore, with a raft "from the shore". **Proved:** A harbor is refused only when there are 14 and each is named or in the voyage, and the Canoe's click then leaves the voyage alone.

### Harbors and strokes

- Where a stroke of land or sea leaves a harbor depends only on the map as the stroke began and the coast that it leaves. A stroke lasts from the press until she lets go.
- **Proved:** After every move of a stroke, each harbor is under 9 cells from where it was when that began. The distance is measured straight between the middles of cells, which is only tested. Several strokes can take a harbor farther.
- A harbor that loses its shore goes to the nearest free shore within that reach, and closes if there's none. That may be on another island, but it's in a pond only if the harbor's own cell is in that pond. The oldest harbor chooses first, and a tie goes to the north, and then toward the map's west edge.
- A harbor that a stroke shuts in a pond moves to the nearest free shore within reach that isn't a pond's. If there's none, it stays, and from then on it moves only if it loses its shore, like any that was already in a pond. A harbor can still be shut in a lake, which is too large to be a pond.
- Harbors are shown moving as she draws. The voyage ends only if one of its harbors is still closed when she lets go, but a held route doesn't wait for that.

### Harbors and Undo

- Founding a harbor is no step to undo, and doesn't cost the tab that founds it its Redo.
- Undo and Redo of land, sea, wind, spin or a name keep every harbor that was founded since, with its name. Such a harbor follows the restored coast as it would a stroke, and closes only if that leaves it no shore.
- **Proved:** For a stroke that was made in this tab, the voyage keeps its two ends, and each of its harbors that still has its shore stays open. Telling a stroke from the opening of a map is only tested.
- Harbors that the step had moved or closed come back. If a newer one is in just that cell, it moves to the nearest free shore, or shares the cell if there's none. Beyond 14, the voyage's harbors stay, and the others close from the oldest, with named ones last.
- Redo closes again a harbor that its stroke had closed, unless the voyage now uses it and it has a shore to go to.
- A harbor that closed to make way for another wasn't closed by the step, so it comes back only if there's room. But if the step gives it back a name of hers, it comes back like any other.
- Undoing or redoing the opening of a map, or another tab's change, gives that map's own harbors alone.

### Names

- A map has a title, which is at first the ready-made map's.
- A name is trimmed, and is one line of 1 to 30 characters. A letter with its accents, or a whole emoji, counts as one. A name of only invisible characters is refused, and so is one with a control character, or with so many accents that it's over 3,000 bytes.
- If one name in the dialog is refused, none changes until it's mended or she cancels.
- Harbors may share a name, but a new harbor is never given one that's in use.
- A name follows its harbor when it moves, or closes and comes back. A raft's news has its harbor's present name, or the last that it had.
- On the page and the chart, a harbor's name goes on whichever of eight sides is clear of the map's edge, the passages and the other names, if one is.

### Undo, and what the browser keeps

- Each name that's changed is one step to undo. So is a whole drag of the spin, and each press of a key on its slider.
- Opening a map or a file is one step too. Undo and Redo bring back the map, but not its voyage or the paddling speed.
- The browser keeps one map between visits, with its title, names and spin, but without its voyage or paddling speed. Opening another replaces it, and Undo brings it back only until the page is closed or reloaded.
- A map that the browser kept before there were titles is "My ocean", at 100% spin.
- All of a browser's tabs share that map. A change that comes from another tab is a step to undo.

### Map files

- A file holds the title, coast, winds, spin, harbors with their names and order, the voyage's harbors, and the paddling speed. It's JSON, and is named for the title. Opening one gives a fresh ocean under the file's spin, with no dye.
- A file is refused, with a reason and no change, if it's damaged or over 1,000,000 bytes, or if it has under a third sea, a hole in the ice, too strong a wind, over 14 harbors, a harbor off the shore, a name that would be refused, a spin beyond 200% either way, a paddling speed outside 1 to 6 knots, or a voyage that isn't between two of its harbors. A spin or a speed between two of its slider's notches is allowed.
- **Proved:** Any map that those rules allow is read back from its file exactly, if that's within the limit on size. Only the harbors' inner ids are new.
- **Proved:** Reading a file never panics, whatever it holds, and one that's accepted holds a map that those rules allow. Which names they allow is only tested.
- These are only tested too: that the page's tools make only maps that are allowed, that the largest is far under the limit, that the file is given the present voyage and speed, and that the wildest allowed maps run.

### The chart

- It's an SVG picture that depends only on the map, the moment's ocean, the voyage with any route that's held, and the paddling speed. Its groups `land`, `currents`, `passages` and `names` can each be lifted out.
- An arrow follows the flow. It's light under half a knot, middling under 1.5 knots, and heavy if it's swifter.
- An arrow is red where the water is at least 1.5 °C warmer than the mean of the sea at its latitude, blue and dashed where it's at least 1.5 °C colder, and otherwise gray. In gray print, a warm arrow is the dark one with a solid head.
- An arrow ends where its weight or color would change. A short one that's added so as not to miss a swift cell goes by that cell.
- **Proved:** No arrow's line touches a cell of land, or one whose middle is under 0.1 knots. Every cell of 1 knot or more has an arrow's line within 4 cells.
- **Proved:** Any passage on the chart is for the voyage's harbors, and is as safe as the page's. That passages and arrows also keep off the smoothed coast is only tested.
- A voyage that isn't held is planned afresh for the chart's own currents, so it may differ from the page's while that's playing. A voyage that has no goal yet isn't shown.

## Limits

In a few places, the page falls short of those rules, or of what she might expect.

- U+202E, the right-to-left override, is accepted in a name, and draws the news backward. U+2800, the Braille blank, passes as a name.
- The Rename dialog gives its title to a map that another tab has opened meanwhile. A click outside the dialog drops what she typed.
- A canceled touch on Spin is shown, but isn't kept until she does something else to the map.
- Undo keeps 60 steps. Undo of an opening keeps the other map's water and raft.
- Another tab's new harbor costs this tab its Redo. Undo of another tab's change can end a held route.
- A held route can be quicker than the "quickest", or be let go into "No passage", because a plan keeps a tenth in hand.

## The code

It's all in site/src. Each claim is on the type or the function that it's about, and a module's tests are beside it.

| Files | What they're for |
|-|-|
| grid, places | Cells, and positions among them |
| water, spin, winds, currents, heat, ocean | The simulation, which runs as Wasm |
| shores | The coast's geography: shores, ponds and islands |
| harbors/ | What a click means, and how harbors are founded, moved and closed. Their tests are here too, in a file for each kind of rule |
| canoe/ | The conditions that a canoe meets, the search, landings, and the voyage with its route and that route's course |
| drawing, atlas, brush, names | The map that she draws, and the ready-made ones |
| history | The drawings that Undo and Redo lead to |
| world, rafts | The drawing with its ocean, rafts and voyage, and each change to them |
| controls, keys, hand, play, navigator | From the page's controls to each frame |
| report, sounding | What the page says about the world |
| saved_map, map_file, flaws, downloads | The map in the browser's storage and in files |
| print/ | The chart, starting from sheet.stet. Its measures are in layout.stet |
| labels | Which side of a harbor its name goes on |
| draw/ | The shaders, starting from scene.stet |
| app, panels/ | The page |
| files that end in _proof | What only the prover reads |
| mapmaker.tests, viewer.tests | The helpers for tests that give the world orders, and for those that open the page |
| holding.tests | The tests of a held route |

The page uses Stet's look, icons, tooltips, shortcuts, dialog, toasts, uploads and extra/undo. It leaves out extra/zoomable, because a drag on the map paints, and the whole map is meant to be in view.
