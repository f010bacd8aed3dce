# Currents Around Your Islands

An invented ocean on a turning world, drawn in the browser by WebGPU. Wind pushes the water and the planet's spin deflects it. Within a minute it organizes into great loops, with swift currents along their western edges that carry ribbons of warm water toward the poles. None of that is scripted: it comes from 224 by 112 cells that pass water and heat to their neighbors, an hour at a time.

- **Land** and **Sea** (L, S) paint and dig the coast. **Wind** (W) lays a belt of wind that blows the way you drag.
- **Dye** (D) pours from any harbor or shore, or into the open sea, and sets a raft adrift.
- **Canoe** (C) draws the quickest passage between two islands, and the often different way home. Water that's too swift for the canoe is striped.
- **Spin** slows, stops or reverses the planet. Turn it backward, and the swift currents move to the eastern shores.
- The sea's color shows its **warmth**, **speed** or **height**. There are five maps to start from, Undo takes back a change, P pauses, and the browser keeps your map between visits.

To run it:

    stet run                # serves it at http://127.0.0.1:8080
    stet prove
    stet test               # takes some minutes, since the page's tests draw in software

## Its rules

**The ocean's total water never changes.** This is proved for every way of changing the water, including redrawing the coast. It's also proved that no cell holds less than nothing, and that land holds none. (water.stet)

**No water crosses land.** It's proved that however the water flows, any part of the world that land walls off keeps exactly what it had. That water does move as the currents say is only tested, and so is that rafts and dye stay off the land.

**The spin deflects flow in opposite directions in the two hemispheres.** It's proved that the deflection is to the right of the flow in the north and to its left in the south, that a backward spin swaps them, and that there's none on the equator or without spin. That covers any flow from an inch or two an hour to a cell an hour, which is well over the ocean's limit. That the ocean applies this deflection to each row is only tested. (spin.stet)

**A suggested passage never uses a current stronger than the canoe can overcome.** It's proved that every cell that a passage touches is sea, and has a current slower than the canoe, even where that current would help. A plan takes a moment to make while the ocean moves on, so it's also checked against the present currents on every frame, and it's proved that no unsafe plan survives that check. Working out a cell's current in knots, and drawing the line along the passage, are only tested. (canoe/)

**The passage is the quickest.** It's proved that the search finds a passage whenever there's one, that it leads from the start to the goal, and that no other takes fewer minutes. That's among the passages made of allowed legs, in the currents of the moment when it was planned. A leg goes in one of sixteen directions, and is allowed if the water round it is no faster than nine tenths of the canoe's speed. That every such leg is allowed, the time that each takes, and that the search always ends are only tested.

Everything else is only tested: the loops and their western currents, heat, harbors, undo, saving, and what the page draws. The page's tests look in the picture for land, ice, warm and cold currents, foam, dye, rafts, wind arrows, both passages, the canoe, striped water and the globe.

## What the brief left open

- Redrawing the coast isn't a flow. The whole sea, lakes included, rises or sinks in proportion to make room, and so a third of the world has to stay sea.
- The map's east edge joins its west edge, and its first and last rows are ice.
- Heat isn't conserved, since the air warms and cools the sea. Dye is only a picture, and fades.
- The physics is a single layer of shallow water, tuned to be lively on a small grid. The miles and days agree with each other, but the planet is smaller and slower than Earth.

## The code

It's all in site/src.

| | |
|-|-|
| grid, places | Cells, and positions among them |
| water, spin, winds, currents, heat, ocean | The simulation, which runs as Wasm |
| canoe/ | Legs, the search and its proof, and the voyage |
| atlas, brush, harbors, rafts, world | What's on the map |
| controls, hand, play, navigator, report | From the page's controls to each frame, and back |
| draw/ | The shaders, starting from scene.stet |
| app, panels/ | The page |

The page uses Stet's look, icons, tooltips, shortcuts and extra/undo. It leaves out extra/zoomable, because a drag on the map paints, and the whole map is meant to be in view. It has no toasts or dialogs, since its news is a standing line of text and any change to the map can be undone.
