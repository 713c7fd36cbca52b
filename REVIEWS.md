# Reviews

## 2027-01-08, at 18ea125

Four bugs, all small or rare. None is in the physics, the tiles, the ghosts or the medals.

### Bugs, worst first

**1. After the stored save goes bad, a run that's the same as the last good save isn't saved, and nothing says so.** It's rare, since the run has to match to the tick.

- Input: on plaza 1, let 1970 run out its two minutes with no key pressed, which stores one tape of 7,200 `S`. With the page still open, set the key `plaza` to `x` from another tab or frame. The title says that the save couldn't be read. Press "Skate 1970", let it run out in the same way, and reload. In a page test, two runs ended after `wait(3500ms)` do it too.
- Right: the run is kept, and `x` is in `plaza.unread`. README.md says "Runs are kept in your browser" and "The next save moves the old text".
- Seen: the map has the run and offers "Skate 1975", with no notice of a failed save. But `plaza` is still `x`, there's no `plaza.unread`, and after the reload the run is gone. A second run that's 18 ticks longer is saved properly.

**2. A press that begins in the card's first second counts, if another press comes before it's let go.** Someone who's still pumping and carving can lose the card unread, and its "From gate" button with it.

- Input: end a rematch. Hold Space from 0.6 s after the card comes, press ← at 1.1 s, and let Space go at 1.3 s.
- Right: the card stays. README.md says that it "ignores a press that begins in its first second, even if it's let go later".
- Seen: "Again" is pressed, and a countdown starts at 0/8. Without the ←, the card stays. It also happens if the second press is an Esc within the first second. And a mouse button that goes down on "Back to the map" at 0.6 s leaves the card, if ← is pressed at 1.1 s before it comes up.

**3. A crouch key that's already down when "From gate" is pressed with Enter isn't counted.**

- Input: get to "From gate 2" in the ticket's case 4, where the ghost is crouched. Tab to it, hold ↓, press Enter, and keep ↓ down through the countdown and after it. No repeats of ↓ were sent, as a keyboard usually sends none once another key has been pressed.
- Right: the skater stays down. README.md says "If it was crouching, hold the crouch through the countdown to stay down."
- Seen: the crouch isn't held in the countdown, and the skater stands up at the go. If ↓ goes down just after Enter, it's held.

**4. On some keyboard layouts no key restarts the run.** The Restart buttons still work.

- Input: during a run, press R on Colemak (key `r`, code `KeyS`), or the key in QWERTY's R place on Colemak (`p`, `KeyR`) or on a Russian layout (`к`, `KeyR`).
- Right: R restarts, going by either its letter or its place, as README.md's table and the button "Restart (R)" say.
- Seen: on Colemak, the letter R crouches and the key in R's place pauses. On the Russian layout nothing happens.

### For the owner to decide

- **A save that goes bad while the page is open costs the whole plaza,** though the tab still had every run. README.md says so. Should the tab offer to keep its own? Also, a second bad save goes to `plaza.unread.2`, which README.md doesn't mention.
- **A blind beat can earn a medal.** With Steer for me on plaza 1, an even beat of one pump every 0.5 to 2 s got round in 103 of 192 tries, and won bronze in 7. One is a pump a second in 1975, in 39.95 s. SPEC.md asks for well-timed changes of stance, and README.md says only that a beat may get you round.
- **If the browser's storage is full, the card still says "Kept".** A notice does say that nothing was saved, but it stays until it's dismissed, and at 568 by 320 it covers part of all three pads in the next run.
- **A start from a gate may show no way to go.** At gate 4 of the coach's 2025, on a touch screen of 568 by 320, the skater shows in the countdown, but the arrow and the next ring are behind the side view or off the screen.

### What was tried, and held

- The rules, through tests that weren't committed. The coach finishes every year of 40 plazas. Coasting, or hammering three times a second or more, never got round in some 3,700 tries on eight plazas. In 480 sloppy rematches, chained from the gate on offer, the ghost's controls tied it from every gate, the earlier legs were level, and the 67 that were kept replayed as skated. The save reloaded to the same poses.
- The page, in Chromium, by page tests and in real time: Esc four times on a new card, a click outside it, Restart from a gate, another tab planting a plaza during that, a save cut short, and the last seed. A double click or tap on "Plant a new plaza" erases nothing, even where "Start again" comes up under the pointer.
- A save of twelve two-minute runs loads in under a second, and so do its map, a watched run and a rematch.
- Pictures and measures of the card with three buttons on four small screens, and pictures of the countdown at gates 4 and 7 of 2025 on two.
- Not tried: a killed browser, two tabs that save within milliseconds, other browsers, and the sound.

## 2027-01-08, second look, at b628f20

Three more bugs, all in how the page meets the browser. None loses a saved run. The code hasn't changed since the review above, so its four still stand. The page was tried as `stet build` makes it, in headless Chromium and in real time.

### Bugs, worst first

**1. On a touch screen, Pause and Restart do nothing while a thumb is on a pad.** The game is played with both thumbs down, so this is the one that players are likeliest to meet.

- Input: at 568 by 320, during a run, hold the Crouch pad or a carve pad, and tap Pause with another finger. Or stall, hold Crouch as you rock, and tap "Restart (R)" on the notice.
- Right: the run pauses, or restarts. README.md says that the notice hides no control, and the pads themselves take two fingers at once.
- Seen: nothing happens, then or when the thumb lifts, and the clock runs on. The button does get the finger's `pointerdown` and `pointerup`. With no thumb on a pad, the same tap on Pause pauses.

**2. After the browser's graphics are reset, the pavement is gone, and the skater rides over bare sand.** It's rare, as it takes something like a graphics driver that restarts.

- Input: start Chromium with its canvases on the GPU (`--enable-gpu --use-gl=angle --use-angle=swiftshader --enable-unsafe-swiftshader --ignore-gpu-blocklist --enable-gpu-rasterization`). With six runs saved, skate 2000 until the mosaic is sharp, and pause. Send the DevTools command `Browser.crashGpuProcess`, wait a few seconds, and resume.
- Right: the pavement is back once the browser has restored the canvas, which it did, with `contextrestored`. SPEC.md's game is skated on that mosaic, and its shading is how a player sees the dips.
- Seen: the skater, the ghosts, the gates, the dots and the trunks are drawn, but there's no mosaic, shading, broken tile or crown. It was still so 11 s into the run, and Restart doesn't mend it. The same reset on the map leaves its frame blank.

**3. Going Back and then Forward in the browser leaves a key stuck down, and the run goes on with no pause.**

- Input: during a run, hold Space and go Back, as with a mouse's side button. Let Space go on the other page, and go Forward. This was tried by `history.back()` and `history.forward()`.
- Right: the skater stands, since no key is down. README.md's table says to let go to stand. Leaving the tab in any other way that's tested pauses the run and lets go of the keys.
- Seen: the run goes on at once, and the skater stays crouched. Ended five seconds later, it was saved as 63 ticks standing and then 320 crouched. Without the Back and Forward, it's 13 crouched. A held ← sticks too.

### For the owner to decide

- **The cue can leave a stalled skater standing for good.** On plaza 1 with Steer for me, skate 1985 as the coach does for 214 ticks, and then never crouch. The skater stops after gate 2, and the cue says "Stand" until time runs out, though a pump would get them going. Obeying the cue reached no further gate after 21 of 489 stalls, in five years of that plaza. Pumping against it got out of all 21. Should the cue call for a pump at a dead stop?
- **On a phone that's held sideways, a zoomed map can trap the page.** At 844 by 390, scroll until the map fills the screen, and double-tap it. Swipes then move only the map, and its zoom buttons are off the screen. To reach the table or "Skate", the player has to think of zooming out by hand, or swipe in a margin 17 px wide.
- **An ordinary run has no way back to the map.** After a slip onto "Skate 2000", the pause menu can only resume, restart or spend the year. A reload gets out, but nothing says so.
- **Both limits that README.md gives for saves are real, and neither is told to the player.** A browser that was killed 1 s or 3 s after a run lost it, and one killed after 10 s kept it. When two tabs ended runs in the same millisecond, one run was stored and the other tab went to the title, in four tries of four.

### What was tried, and held

- The sound, measured at its output: a rumble only while rolling, silence in a countdown, in a pause and with Sound off, and eight rising chimes in a whole rematch.
- Storage that's blocked: the game plays on, and says that it couldn't save. With storage that's really full, the unsaved run outlasts a return of focus, another tab's change of a switch, and Back.
- The map: sorting by every column, with unfinished runs last by Time both ways, both sliders at both ends, dark mode, and scrolling by touch on three phones. With twelve two-minute runs, a slider's step takes 0.3 s without a GPU. Thirty watched runs didn't make the heap grow.
- A double click or tap on "See the map", and on each of the three "Back to the map" buttons, presses nothing on the map, on four screens.
- In a stalled rematch with a split and a clock past 100 s, no panel overlaps another, on five screens from 320 by 568 up.
- In 750 runs that pumped well and steered at random, no skater got into a curb or a trunk, or went faster than 31 km/h.
- Not tried: other browsers, and a real phone.
