# Skating the Buckled Plaza

This is a skateboarding game about timing. Under a black and white mosaic, tree roots are slowly building a skate park, and you skate it every five years from 1970 to 2025. The aim is to get through eight gates as quickly as you can. You can't push, so you gain speed by *pumping*, which means crouching on the way into a dip and standing up through the bottom of it. Your earlier runs ride along as ghosts, and you can skate any year again for a better medal.

It's a web page that draws on a 2D canvas, and it's written in Stet.

## Your first run

You need Stet, and Node 22.15 or later. Run this command in the project's folder, and then open http://127.0.0.1:8080.

    stet run --watch

1. On the title screen, switch on **Steer for me**. The *coach*, who is the game's own computer skater, will then steer, so you only have to pump.
2. Press **Skate 1970**. The screen counts down from 3, and shows the times that earn a medal: Gold 33.57 s, Silver 36.77 s and Bronze 44.77 s.
3. Press nothing at first. The skater rolls off a mound and through two gates, so that Gates reads 2/8, and then stalls. Within 25 seconds a notice says "Out of speed." It may come and go as the skater rocks in a dip.
4. Press R to start again, and watch the *cue*, which is the word on the small side view of the ground. Hold Space while it says "Crouch", and let go when it says "Stand". What each pump gained or lost floats up in km/h, and this time the skater keeps going.
5. After the eighth gate you're told your time and any medal, and five years go by. A contour map then shows your line, under the heading "1975: the first ripples".

From the map you can go on to 1975, or skate 1970 again against your ghost, which is called a *rematch*. A rematch ends on a card that compares the two runs on each *leg*, which is the stretch from the start or a gate to the next gate.

| To | Press |
|-|-|
| Crouch on the way into a dip | Hold Space, ↓ or S |
| Stand through the bottom | Let go |
| Carve to the skater's left or right | ← and →, or A and D |
| Pause | Esc or P |
| Restart the run | R |

A touch screen has three pads, for crouching and for carving each way. When you steer for yourself, follow the arrow to the pink ring.

## What is proved, and what is only tested

Stet proves these rules for every input:

- Speed comes only from slopes and well-timed changes of stance.
- A tile breaks only when its neighbors' heights differ beyond the limit, and it never mends.
- Each ghost replays against the pavement of its own year.
- No rematch leaves a year worse off, and one from a gate begins exactly level with its ghost.
- Gates, the record, medals and legs are worked out as the rules below say.

The proofs start from a run's controls, which are its steering and its crouch in each *tick*. A tick is one step of the game, and lasts a sixtieth of a second. The proofs are about calls that return, and don't rule out a panic.

Turning keys and touches into those controls is only tested. So are putting the results on the screen, keeping the save in the browser, and how well the coach skates. [The checks in detail](#the-checks-in-detail) says exactly where each proof ends. These commands run the proofs and the tests, which need Chromium and take a quarter of an hour or more.

    stet prove
    stet test --scripts

## The rules

### Pumping

- Crouching on a crest gives speed, just as standing in a dip does. On level ground a pump gives nothing.
- A pump from a dead stop isn't a push, and it's the way out of a stall. Standing up once in a deep dip gives about 8 km/h, and crouching on a crest starts you too.
- A steady beat that's blind to the ground may get you round, and may even earn bronze, since a badly timed pump costs a stopped skater nothing. Good timing is usually quicker.
- Broken tiles show red earth, and slow you down.

### The cue and the dots

- The dots ahead of the board and the side view always go by the slope. They're amber where you should crouch, and teal where you should stand.
- The cue goes by the slope too, unless a stalled skater is at a dead stop in a dip or on a crest. Then it calls for the pump that frees them, and first for the change of stance that winds it up, if one is needed.
- On a touch screen the cue is a colored word on the side view's dark strip, so that it isn't taken for a fourth pad.

### Runs and years

- A run ends at the eighth gate, after two minutes, or when you choose **End the run here**. Each of those ages the trees. A restart doesn't, and nor does a rematch. To leave an ordinary run without spending its year, reload the page.
- Only a run that reached every gate can hold the record, and a tie goes to the earlier year.
- After twelve runs the trees have won, and you can plant a new plaza, whose roots grow another way.

### Medals

- A year's *par* is the coach's time on that year's pavement, or two minutes if the coach falls short.
- A run that reached every gate earns gold if it took at most 5% longer than par, silver at most 15%, and bronze at most 40%. That's judged exactly, in ticks, and Steer for me makes no difference.
- Every countdown shows the year's three targets. A target is the slowest time that earns the medal, so it's never more than the two minutes that a run can last.
- After a run or a rematch you're told the year's medal and the target for the next one up. The map shows each year's medal and counts them. A new plaza has none.

### The map

- On the map you can slide through the years, see where each skater was at any moment, hide a line and its ghost, and watch a run again. Its gate numbers and START are at least 8 px tall on screens 360 px wide or more, and take up less of the map as you zoom in.

### Rematches

- Each row of the map's table has a button to skate that year again, also after the trees have won. A rematch has that year's pavement and trees, and no years go by.
- Its only ghost is that year's run, even if its box is cleared. At each gate a *split* says how far ahead of that ghost or behind it you are, and a gate that it never reached shows none.
- Restart starts the same rematch again, from where it began. **Back to the map**, in the pause menu, drops it.
- A rematch is kept only if it reached more gates than that year's run, or all eight in less time. It then replaces that run for good. One that isn't kept stores nothing.
- It ends on a card that compares each of the eight legs with the ghost that you just raced. The card marks the leg where you lost most, or the earliest of those that tie. A leg that either of you didn't finish has no gap, and is never marked.
- "Kept" on the card means that the rematch is now that year's run. If it couldn't be saved, a notice says so.

### Going again from a gate

- When the card marks a leg other than the first, it has a third button for the gate where that leg begins, such as **From gate 6** for the seventh leg. **Again** keeps the focus, and always goes from the start.
- That button starts a rematch of the same year, against the year's run as it is now. So after a kept rematch the ghost is the new one.
- You begin exactly level with the ghost as it reached that gate: its place, heading, lean, stance, speed, time and gates. Doing just what it did from there ties it. If it was crouching, hold the crouch through the countdown to stay down.
- You both hold still through the usual countdown. The run can't be ended until it's under way, so there's no notice of a stall before then, however slow the ghost was.
- The first split comes at the next gate. No figures float up from the pumps that the ghost made before the gate, and the wheels are silent until you go.
- In all else it's a rematch. It ends when the clock shows two minutes, if not before, and it's kept by the same rule. One that's kept is a whole run: the ghost's up to that gate, and yours from there. On its card the legs before that gate are level.

### Keys and taps

- Pause, and the buttons of a stall's notice, the pause menu and a rematch's card, take a tap even while a thumb is down. A tap acts once, and presses nothing on the screen that it brings up. A finger that slides onto or off a button presses nothing. The switches, the title and the map take a tap only when no other finger is down.
- The card ignores a press that begins in its first second, even if it's let go later, and whatever else is pressed meanwhile. A later press counts, even while an early one is held. After that second, Esc goes back to the map.
- Leaving the page pauses a run and lets go of every key and pad, whether you switch windows, hide it, or go Back and then Forward. A page that's loaded afresh shows the title.

### What stays in sight

- No ghost, patch or year tag covers or tints a dot, the arrow or the edge of the next gate's ring.
- Year tags never overlap each other. Where two would, the later year keeps its tag. Tags fade in and out, and one that comes stays for two seconds, while one that goes stays away for one. Like its ghost, a tag is faint close to the skater. The figures that float up from a pump aren't tags, and pass in front of everything.
- On screens from 568 by 320 up, held either way, the notice of a stall hides no readout, control or skater.
- The camera moves if it must, to keep the skater below that notice, below the targets and, in a start from a gate, below the count.
- If the browser resets its graphics, the screen is painted again as soon as they're back. The run, the save and the map's settings stay as they were.

### Saves

- Runs are kept in your browser. A save holds only the seed that the roots grow from and each run's controls, and it has no version, so the physics and the roots must never change. Medals aren't stored, but worked out from it.
- If another tab adds a run, keeps a rematch or plants a new plaza, this tab drops what it was doing and goes back to the title. A tab that was asleep does that when it wakes, and doesn't save over what it missed.
- If the stored save can't be read, or goes bad while the page is open, the page goes to the title of a new plaza and says so, until a readable save takes its place. So a save that goes bad replaces the open plaza, though the tab still had its runs. Opening the page changes nothing that's stored. The next save moves the old text to the browser's key `plaza.unread`, and nothing in the page brings it back. A second bad save is moved to `plaza.unread.2`.

## Limits

- Stet's pages are experimental, and this one has only been tried in Chromium.
- A browser that's killed may lose its last minute of saves.
- Two tabs that save within a few milliseconds may lose a run, since the browser has no lock.
- A crouch key that's already down when Enter presses **From gate** isn't counted.
- On some keyboard layouts, such as Colemak and Russian, no key restarts a run.
- On a phone held sideways, a zoomed map can fill the screen and take every swipe until it's zoomed out.
- On a small screen, the countdown at a gate may show neither the arrow nor the next ring.
- The notice of a failed save stays until it's dismissed, and on a small screen it covers the cue and part of each pad.

## The checks in detail

**Speed comes only from slopes and well-timed changes of stance.** Energy is given here as the height that it could climb.

- Proved: a run starts from rest, and in no tick does a skater gain more energy than the height that they dropped, unless they were rising in a dip or sinking on a crest. Each tick of that adds at most a third of the dip's depth or the crest's height, taken a meter to either side, and never more than 4 cm. A whole pump lasts ten ticks.
- Proved, at every speed: sinking in a dip or rising on a crest costs a moving skater speed. A tick of it costs just what the opposite change of stance would have gained there, or all that they have if that's less. How much a good one gains, within the bounds above, is only tested.
- Proved: in each tick a skater stays put, or goes along their heading just as far as their speed and the slope carry them, on whole tiles or broken ones. The formulas for speed and distance are proved for speeds up to 140 m/s.
- Proved, at every speed: a moving skater stays put for a tick only if its step would end within 30 cm of a curb or a trunk, or if the slope and friction would leave them no speed. Friction takes at most 8 mm plus a tenth of their energy over a step of up to half a meter, which is a tick at 108 km/h.
- Proved, at every speed: a skater turns only by leaning, by drifting down a side slope, by glancing off a curb or a trunk, or by rolling back from a stall on a climb. They lean only as they're steered. Which way a curb or a trunk faces, and how much speed a crash takes, are only tested.
- Proved: a skater at a dead stop stays there if the ground has no slope and no dip or crest, whatever they press.
- Only tested: finding the four tiles round a place, reading a slope, and turning a heading into a direction. Blending four heights is proved to stay between them. Tests also measure every step of whole runs in every year, and show that a pump gets a skater going from a dead stop in a dip or on a crest.
- Only tested: broken tiles slow you more than whole ones. Good timing gets you round, and coasting or hammering the key, three times a second or more, doesn't. A slower blind beat often does, and no test covers that.

**The cue doesn't leave you at a dead stop that a pump would get you out of.**

- Proved: when a stalled skater is at a dead stop, in a dip or on a crest of at least a twentieth of a millimeter, a tick of obeying the cue either pumps some speed into them or winds up for that pump, down in a dip and up on a crest. For a skater who has any speed or hasn't stalled, the cue goes by the slope alone.
- Only tested: telling a stall, and a dead stop from the top of a swing, and that those ticks add up to getting away. From stops in every year of the first plaza, standing and crouched, a player who's up to 0.4 s late is moving within a second, and one who's up to 0.2 s late is half a meter away within 20 s. On ground that's nearly level that can be a crawl, and a slower player can lose the speed again.

**A tile breaks only when its neighbors' heights differ beyond the limit, and never mends.** Its neighbors are the tiles that share a side with it, and the limit is 40 cm between any two of them.

- Proved, of every pavement that the game makes: a tile is broken exactly if its neighbors differed by more than that after some year since it was laid. No tile that was broken under an earlier skater is whole today.
- Only tested: where the roots grow, and how fast.

**After each run the trees age five years, and each ghost replays against the pavement of its own year.**

- Proved: a plaza's runs are five years apart, and the ground of a ghost, or of any past year, is today's less just what the roots have lifted since. Each of a ghost's poses follows from the one before, by its recorded control and on that ground. Adding a run changes no earlier one.
- Proved: a save has the seed and every run's controls, and loading it replays them in order on that seed's plaza.
- Only tested: writing that save to the browser and reading it back, that a tab doesn't save over runs that it hasn't seen, that the player is told of a save that can't be read before anything replaces it, and that the run being played is on today's ground, or a rematch on its own year's.
- Only tested: a saved ghost keeps its line when the code changes. Two saves from the first version have to replay to the same millimeter. One has twelve whole runs, and the other has crashes and stalls.

**Gates and the record.** It's proved that the next gate counts exactly when the skater comes within 2.2 m of its middle, and that the clock stops at the last. The record is proved to be the quickest run that reached every gate, or the earliest of those that tie.

**No rematch leaves a year worse off, or changes anything outside its year.**

- Proved: a rematch is replayed on its own year's pavement, and takes the place of that year's run exactly if it reached more gates, or all eight in less time. Otherwise the plaza stays just as it was. Today's year, today's ground and every other year's run never change.
- Proved: no year is left with fewer gates, a slower finish or a lesser medal.
- Only tested: that the page offers the right year and controls, that it saves a kept rematch and no other, and that it doesn't save over another tab's. Page tests skate whole rematches by the keys, exact to the tick.

**From a gate you begin exactly level with your ghost, so doing just what it did ties it.**

- Proved: a start from a gate has the ghost's pavement, pose, time and gates there. Going on with the ghost's controls reaches each gate on the same tick, and neither run beats the other. However you go on, the legs before that gate are level.
- Proved: the gate on offer is where the marked leg begins, and there's always one unless no leg or the first is marked. Both skaters reached it with time left, so there's a ghost to go from whichever run the year kept.
- Proved: a run's controls replay to the same poses and gates, even if it began at a gate. Those controls are what a rematch is judged and saved by.
- Only tested: that the button and Restart use that gate and the year's present run, that Again goes from the start, that both skaters hold still through the countdown, that the run can't be ended in it, and when the first split comes.

**Medals and legs.**

- Proved: the par of a pavement is the coach's time on it, or two minutes if the coach falls short. Given a par, a run earns just the best medal whose margin it meets, and none if it missed a gate. A target is the slowest time within two minutes that meets its margin.
- Proved: each leg's times are those between its gates, and are missing just where that skater didn't get there. The leg that's picked lost most, and is the earliest of those that tie. None is picked only if none was lost.
- Only tested: how well the coach skates, which sets how hard a medal is to earn.
- Only tested: that each screen uses its own year's par, which medal is the next one up, the count of medals, which ghost the card compares you with, and the card's first second, which is tried with pairs of overlapping presses.

**What the page shows.**

- Proved: the run that the camera follows is drawn with its own pavement, and the picture under it was made for that pavement. That leaves out the last picture, which fades away over it for half a second.
- Proved: **Plant a new plaza** erases nothing until the player has said yes. That covers only the button: a save that can't be read, or another tab's, replaces the plaza without asking. That the question goes away if another tab changes the plaza is only tested.
- Only tested: which run or year each screen picks, and every pixel. Page tests tell from the pixels which year's pavement is behind the title, a run, a rematch, a watched run and the end of the time-lapse, and that a ghost rides at its own year's height. They play by keys and touch, and read back the readouts, the table, and pixels of the skater, the cues, the side view and the map.
- Only tested: no ghost hides the way. Pixels of the dots, the arrow and the ring are compared with and without eleven ghosts, at one moment of a run and through twelve seconds of a watched one. That tags neither overlap nor flicker is tested every 7 ms of whole runs and of stray ones.
- Only tested: the layout on small screens. Tests measure the notice of a stall on some twenty sizes of screen, the targets on ten, and the map's labels on seven. They measure the table, the card with two buttons and with three, and the countdown at gate 2, at 360 by 640 and 568 by 320. The countdowns at the other gates were only looked at in pictures. They check that the cue hasn't a pad's shape, but its colors were only looked at in pictures.
- Only tested: that a tap does just what a click does, with a thumb down or not, and that a slide does nothing.
- Only tested, by scripts that drive the built site in Chromium: a run that's left is paused at that tick with nothing held, and after a reset of the graphics each screen is back to the pixel within 120 frames. Back and Forward are real there, but the reset and a locked screen are imitated. A real crash of the GPU was only looked at in pictures.
- Ordinary tests cover the contours, the shading, the splits and each pump's worth, and check that eight plazas can be finished in every year. The sound's code runs in the page tests, but no test hears it.

## The code

- site/src/rules has the pavement, the physics, the history, the medals and the legs, with their claims, and knows nothing of the page. There coach.stet fixes every par, while cue.stet only advises the player. A change to the physics or the roots would send saved ghosts along other lines, and a change to the coach would move every par. The saves in its earlier_saves folder catch that, so don't record them again to get a test to pass.
- site/src/draw paints the canvases.
- site/src/game.stet has the state of play, saving.stet keeps it in the browser, and the files beside them have the screens. A button that can show while a thumb is on a pad has to be a `TapButton`, from touch.stet.
- Tests are filed by subject. They share the steps and waits in site/src/helpers.tests, and the runs and histories in site/src/rules/samples.tests.
- test has Node scripts, for what a page test can't do to a browser.

The page uses Stet's look, icons, dialog, data_table and zoomable. It leaves out widgets/shortcuts, which runs a command for each press, since the game needs to know how long a key is held. It also leaves out widgets/toasts, since its one notice has two buttons and lasts just as long as a stall does.
