# Reviews

## 2027-01-09, at 8e7549f

Places are (column, row). Each case below was seen on the page, in Chromium with a software GPU.

### Bugs, worst first

**1. A paused page goes on showing a passage that's far from the quickest, and its chart disagrees.**

Open Archipelago, keep its opening voyage, set Paddling while it's still day 17, play, and pause on the day below. Wait ten seconds, and Save chart.

| Paddling | Paused on | The page says | The chart says |
|-|-|-|-|
| 1.5 knots | day 152 | 48.0 days out, **62.9** home | 48.2 out, **36.9** home |
| 1 knot | day 74 | 81.7 days out, 106.9 home | **No passage** |
| 2 knots, the default | day 125 | **26.4** days out, 22.1 home | **29.9** out, 22.1 home |

The chart's answers are right. Move Paddling away and back, still paused, and the page gives them too. SPEC.md asks for the quickest passage. README.md lets old times stand only for "a third of a second or so", and lets the chart's days differ only "a little". Here the old answer stands for as long as she's paused, with no warning. In the first case, Hold route then holds the way home that's 26 days too long.

**2. A click on one island can pick another island's harbor.**

On Twin seas, with the Canoe, click the islet at (82, 66), which founds Harune on it. Then click the land at (79, 68), which is Morilei's island, across a strait.

That should give a passage between the two islands, since the hint says "Click two islands", and README.md says that a click on land gives the nearest shore. The click does nothing, and the canoe still "waits at Harune". Start a voyage at Korimoa and click (79, 68) again, and it's "Korimoa to Harune", which ends on the island that she didn't click. Twin seas and Archipelago each have other such pairs, found by calling the harbors' code.

**3. Two odd names get past the rules.** These are small.

- Rename Avanui to U+202E (right-to-left override) followed by "Ys". README.md refuses a name with a control character, and no name should change the figures beside it. It's accepted, and the voyage's news is drawn backward, so 18.3 days out shows as "tuo syad 3.81".
- Rename a harbor to U+2800 (Braille blank). README.md refuses a name of only invisible characters. It's accepted, and the harbor has no label.

### For the owner to decide

README.md allows the first three, at least in part, but each can lose her work without a word.

- **Pouring dye can close a harbor that she named, for good.** On Twin seas, rename Telaki to "Home", and pour dye on nine bare shores. Home closes as the oldest of 15, and neither Undo nor Redo brings it back.
- **Another tab's dye can end this tab's voyage.** Hold a route from Home to Morilei, and pour those nine in a second tab. Home closes, and the voyage and its held route are gone. One pouring there that founds a harbor also costs this tab its Redo, though README.md says that founding never does.
- **Undo of another tab's small change ends a held route.** Change the title in a second tab. In the first, found two harbors, hold the route between them, and Undo. Both harbors close. Redo brings them back, but not the voyage or the route. README.md gives this under Harbors and Undo, but under Holding a route it says that the route outlasts such an Undo.
- **Undo keeps only 60 steps, which README.md doesn't say.** Retitle the map, open Great basin, and press an arrow key 60 times on Spin. Undo no longer reaches her own map, and the browser's copy has been replaced.

### Also tried, with nothing wrong

- A held route at other speeds, blocked by a current and freed again, across the map's east edge, and through the loss of the GPU.
- A saved file opened twice, saved again and undone. Full storage, which the page reports.
- Markup, Hebrew and emoji in names, in the news and in the chart's text.
- Undo and Redo by keys from a slider, and 60 random steps on the page.
- Without the page: a click on every coastal cell of Twin seas, Great basin and Archipelago with only their first harbors, and 1,000 days of opposed gales at four spins.

A real GPU and other browsers weren't tried.
