# Reviews

## 2027-01-09, at 8e7549f

Places are (column, row). Each case below was seen on the page, in Chromium with a software GPU.

### Bugs, worst first

**1. A paused page goes on showing a passage that's far from the quickest, and its chart disagrees.**

Open Archipelago, keep its opening voyage, set Paddling while it's still day 17, play, and pause on the day below. Wait ten seconds, and Save chart.

| Paddling | Paused on | The page says | The chart says |
|-|-|-|-|
| 1.5 knots | day 152 | 48.0 days out, **62.9** home | 48.2 out, **36.9** home |
| 1 knot | day 74 | 81.7 days out, 106.9 home | **No passage** |
| 2 knots, the default | day 125 | **26.4** days out, 22.1 home | **29.9** out, 22.1 home |

The chart's answers are right. Move Paddling away and back, still paused, and the page gives them too. SPEC.md asks for the quickest passage. README.md lets old times stand only for "a third of a second or so", and lets the chart's days differ only "a little". Here the old answer stands for as long as she's paused, with no warning. In the first case, Hold route then holds the way home that's 26 days too long.

**2. A click on one island can pick another island's harbor.**

On Twin seas, with the Canoe, click the islet at (82, 66), which founds Harune on it. Then click the land at (79, 68), which is Morilei's island, across a strait.

That should give a passage between the two islands, since the hint says "Click two islands", and README.md says that a click on land gives the nearest shore. The click does nothing, and the canoe still "waits at Harune". Start a voyage at Korimoa and click (79, 68) again, and it's "Korimoa to Harune", which ends on the island that she didn't click. Twin seas and Archipelago each have other such pairs, found by calling the harbors' code.

**3. Two odd names get past the rules.** These are small.

- Rename Avanui to U+202E (right-to-left override) followed by "Ys". README.md refuses a name with a control character, and no name should change the figures beside it. It's accepted, and the voyage's news is drawn backward, so 18.3 days out shows as "tuo syad 3.81".
- Rename a harbor to U+2800 (Braille blank). README.md refuses a name of only invisible characters. It's accepted, and the harbor has no label.

### For the owner to decide

README.md allows the first three, at least in part, but each can lose her work without a word.

- **Pouring dye can close a harbor that she named, for good.** On Twin seas, rename Telaki to "Home", and pour dye on nine bare shores. Home closes as the oldest of 15, and neither Undo nor Redo brings it back.
- **Another tab's dye can end this tab's voyage.** Hold a route from Home to Morilei, and pour those nine in a second tab. Home closes, and the voyage and its held route are gone. One pouring there that founds a harbor also costs this tab its Redo, though README.md says that founding never does.
- **Undo of another tab's small change ends a held route.** Change the title in a second tab. In the first, found two harbors, hold the route between them, and Undo. Both harbors close. Redo brings them back, but not the voyage or the route. README.md gives this under Harbors and Undo, but under Holding a route it says that the route outlasts such an Undo.
- **Undo keeps only 60 steps, which README.md doesn't say.** Retitle the map, open Great basin, and press an arrow key 60 times on Spin. Undo no longer reaches her own map, and the browser's copy has been replaced.

### Also tried, with nothing wrong

- A held route at other speeds, blocked by a current and freed again, across the map's east edge, and through the loss of the GPU.
- A saved file opened twice, saved again and undone. Full storage, which the page reports.
- Markup, Hebrew and emoji in names, in the news and in the chart's text.
- Undo and Redo by keys from a slider, and 60 random steps on the page.
- Without the page: a click on every coastal cell of Twin seas, Great basin and Archipelago with only their first harbors, and 1,000 days of opposed gales at four spins.

A real GPU and other browsers weren't tried.

## 2027-01-09, second review, at c02670d

This one looked where the first didn't. Each case was seen on the built page, in Chromium with a software GPU. Twin seas is the map of a first visit, and the brush is at its first size.

### Bugs, worst first

**1. A slow stroke of land can sweep a harbor hundreds of miles from its island.**

On Twin seas, with Land, drag straight across an island. Do it slowly, at half a cell (about two pixels) for each move of the pointer. Then undo it, and make the same stroke in one move.

| Stroke | Harbor | In one move, it goes to | Slowly, it goes to |
|-|-|-|-|
| (49, 52) to (49, 4) | Avanui, at (49, 38) | (46, 38) | **(45, 1)**, beside the polar ice, 740 miles away |
| (89, 73) to (33, 73) | Morilei, at (75, 73) | (72, 69) | **(29, 74)**, 920 miles away |

The quick strokes are right. There's shore within five cells of where each harbor stood, and a place that she named shouldn't depend on how fast her hand moved. The voyage goes with the harbor, so after the first stroke Avanui to Korimoa is 49.2 days out in place of 34.0. No tool moves a harbor back, short of undoing the stroke. Most strokes don't do this, and those that were found ran due north or due west.

**2. The Rename dialog can put her title on another map, and drop the names that she typed.** This is small.

Press Rename, and type "Sea of Glass" for the title and "Home" for the first harbor. Leave the dialog open, and open Great basin in a second tab. Come back, and press "Use these names".

The dialog still lists her own harbors, so the names should go to her map, or she should be told that it has been replaced. It closes without a word. Great basin is now "Sea of Glass", no harbor is "Home", and her own map has neither name when Undo brings it back.

**3. A drag of Spin that's cut short on a phone isn't kept.** This is small too.

Drag Spin by touch from 100% to −200%, and have the touch canceled, as a call would. Wait ten seconds, and reload.

README.md says that the spin is kept between visits, and that a drag of it is a step to undo. A stroke that's cut short in this way is kept. Here the page shows −200% and runs on, but Undo stays disabled, and after the reload it's 100%.

### For the owner to decide

README.md allows each of these but the last, which it doesn't mention.

- **A dab of land can shut a harbor in a puddle that she can't see.** On Twin seas, pick Avanui to Morilei, and click Land at (77, 76). Morilei stays in a pond of two cells, which its dot hides, so it seems to be on the open coast. It's "No passage" even at 6 knots, and its raft drifts "0 miles in 31 days". A click on the same island at (71, 72) gives a passage. Land at (33, 43) does the same to Sulatai. A click on land passes over ponds, but a harbor is left in one.
- **The page can say "No passage" just after it has shown one.** This is the tenth of its speed that a plan keeps in hand. On Twin seas, pick Avanui to Telaki at 1.5 knots, hold it on day 250, and pause on day 260. It takes 112.6 days out and 106.4 home. Turn the switch off, and the page and the chart both say "No passage", so it can't be held again. Likewise, a route that's held on day 90 takes 73.1 and 69.0 on day 100, when the chart's "quickest" takes 79.0 and 78.0.
- **One click and a reload lose her map for good.** Retitle the map, press Blank ocean, which is next to Undo, and reload. Her map is gone, and nothing asked or warned her.
- **Undo of an opening doesn't give her ocean back.** On day 260 of Twin seas, open Great basin and undo it. Her coast is back, but on day 17, with no voyage, and with Great basin's water and its raft "from Ronane", a harbor that her map doesn't have.
- **A click outside the Rename dialog throws away all that she typed,** which may be 15 names.

### Also tried, with nothing wrong

- Leaving the page and coming Back after another tab had changed the map.
- Shortcuts after a click on the map, from a disabled Undo, inside the dialog and in the middle of a drag of Spin.
- Strokes that run off the map's edges and back, and each tool's hint in ten windows from 320 to 2,560 pixels wide.
- Forty files with 14 crowded harbors. No name overlapped another, left the map or hid a dot.
- A painted map with a slanting wall, a lake and a canal across the edge: its dye, rafts, passages, chart and file, with Cyrillic and Arabic names.
- Memory over 450 days, 120 openings and 60 undone strokes, which leveled off.
- Without the page: every pair of harbors on three ready-made maps on day 300, from 1 to 3 knots. A faster canoe never took longer.

A real GPU, a real phone and other browsers weren't tried.
