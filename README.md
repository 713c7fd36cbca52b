# Skating the Buckled Plaza

Under a black and white mosaic, tree roots are slowly building a skate park. You skate it every five years from 1970 to 2025, through eight gates and with no pushing. Your earlier runs ride along as ghosts, and between runs a contour map compares their lines.

It's a web page that draws on a 2D canvas, written in Stet. Stet's pages are experimental, and this one has only been tried in Chromium.

    stet run --watch    # serves it at http://127.0.0.1:8080, with Node 22.15 or later
    stet prove
    stet test           # needs Chromium

## How to play

| To | Press |
|-|-|
| Crouch on the way into a dip | Hold Space, ↓ or S |
| Stand through the bottom | Let go |
| Carve to the skater's left or right | ← and →, or A and D |
| Pause | Esc or P |
| Restart the run | R |

A touch screen gets three pads. The dots ahead of the board and the side view are amber where you should crouch, and teal where you should stand. What each pump gained or lost floats up in km/h. With **Steer for me**, you only have to pump. Broken tiles show red earth, and slow you down.

- A pump works even from a dead stop, and that's the way out of a stall. Standing up once in a deep dip gives about 8 km/h, and crouching on a crest starts you too. On level ground a pump gives nothing.
- A run ends at the eighth gate, after two minutes, or when you choose **End the run here**. Each of those ages the trees. A restart doesn't.
- Only a run that reached every gate can hold the record.
- On the map you can slide through the years, see where each skater was at any moment, hide a line and its ghost, and watch a run again.
- After twelve runs the trees have won, and you can plant a new plaza, whose roots grow another way.
- Runs are kept in your browser. If another tab adds one, this tab drops what it was doing and goes back to the title.

## The rules, and how they're checked

The proofs are about calls that return, and don't rule out a panic.

**Speed comes only from slopes and well-timed changes of stance.** It's proved that a run starts from rest, and that in no tick does a skater gain more energy than the height that they dropped, unless they were rising in a dip or sinking on a crest. Then they gain at most 4 cm's worth more. Reading a height or a dip from the tiles, and turning energy into distance, are only tested. So is the fact that good timing gets you round, and that coasting or hammering the key doesn't.

**A tile breaks only when its neighbors' heights differ beyond the limit, and never mends.** Its neighbors are the tiles that share a side with it, and the limit is 40 cm between any two of them. It's proved that after each year a tile is broken exactly if it already was or its neighbors now differ by more than that, and that no tile that was broken under an earlier skater is whole today.

**After each run the trees age five years, and each ghost replays against the pavement of its own year.** It's proved that a plaza's runs are five years apart, that a ghost's ground is today's less just what the roots have lifted since, and that each of its poses follows from the one before, by its recorded control and on that ground. Adding a run changes no earlier one. Saving and loading the controls is only tested.

It's also proved that a gate counts only if the skater was inside it, and after the one before. Measuring who is inside is only tested.

**Nothing that the page shows is proved.** Page tests play it by keys and touch, and read back the readouts, the table, and pixels of the skater, a ghost, the cues, the side view and the map. Ordinary tests cover the contours, the shading, the splits and each pump's worth, and check that eight plazas can be finished in every year. The sound's code runs in the page tests, but no test hears it.

## The code

- site/src/rules has the pavement, the physics and the history, with their claims, and knows nothing of the page. A save holds only a seed and the controls, so a change to the physics or the roots would send saved ghosts along other lines.
- site/src/draw paints the canvases.
- site/src/game.stet has the state of play, and the files beside it have the screens.

The page uses Stet's look, icons, dialog, data_table and zoomable. It leaves out widgets/shortcuts, which runs a command for each press, since the game needs to know how long a key is held. It also leaves out widgets/toasts, since its one notice has two buttons and lasts just as long as a stall does.
