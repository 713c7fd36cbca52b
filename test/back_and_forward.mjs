#!/usr/bin/env node
// However a run is left, it's paused where it was, with nothing held. A browser may freeze a page
// that's left, and bring it out again for Back or Forward, which no page test can do.
import assert from "node:assert/strict"
import { with_tab } from "./support/tab.mjs"

function key(code, windowsVirtualKeyCode, name = code) {
  const send = (tab, type) =>
    tab.send("Input.dispatchKeyEvent", { type, code, key: name, windowsVirtualKeyCode })
  return { down: tab => send(tab, "rawKeyDown"), up: tab => send(tab, "keyUp") }
}

// Each has the letter that it leaves on a run's tape.
const holds = {
  Space: { letter: "s", ...key("Space", 32, " ") },
  "←": { letter: "L", ...key("ArrowLeft", 37) },
  "a pad": {
    letter: "R",
    async down(tab) {
      const box = () => document.querySelector(".pad-right").getBoundingClientRect().toJSON()
      const { x, y } = await tab.run(box)
      const touchPoints = [{ x: x + 20, y: y + 20 }]
      await tab.send("Input.dispatchTouchEvent", { type: "touchStart", touchPoints })
    },
    up: tab => tab.send("Input.dispatchTouchEvent", { type: "touchEnd", touchPoints: [] }),
  },
}

async function go(tab, step, address) {
  await tab.run(step)
  await tab.until(it => location.pathname === it, address)
}

// A phone that's locked may hide a page with no blur, which Chromium can only be made to pretend.
function set_hidden(tab, is_hidden) {
  return tab.run(it => {
    Object.defineProperty(document, "hidden", { value: it, configurable: true })
    const state = { value: it ? "hidden" : "visible", configurable: true }
    Object.defineProperty(document, "visibilityState", state)
    document.dispatchEvent(new Event("visibilitychange", { bubbles: true }))
  }, is_hidden)
}

const trips = {
  "Back and Forward": {
    leave: tab => go(tab, () => history.back(), "/elsewhere"),
    come_back: tab => go(tab, () => history.forward(), "/"),
  },
  "another page and Back": {
    leave: tab => tab.visit("/onward"),
    come_back: tab => go(tab, () => history.back(), "/"),
  },
  "a locked screen": {
    leave: tab => set_hidden(tab, true),
    come_back: tab => set_hidden(tab, false),
  },
}

// The clock runs on until the page goes, so the page notes it then.
function note_leaving() {
  const note = () => { window.left_at ??= document.querySelector(".time dd").textContent }
  for (const name of ["pagehide", "visibilitychange"]) addEventListener(name, note)
}

async function skate_for(tab, seconds) {
  const end = parseFloat((await tab.texts(".time dd"))[0]) + seconds
  await tab.until(it => parseFloat(document.querySelector(".time dd").textContent) > it, end)
}

async function expect_paused_and_let_go(tab, trip, hold) {
  await tab.open_plaza(0)
  await tab.click("Skate 1970")
  await skate_for(tab, 0.1)
  await hold.down(tab)
  await skate_for(tab, 0.1)
  await tab.run(note_leaving)
  await trip.leave(tab)
  await hold.up(tab)
  await trip.come_back(tab)
  await tab.frames(10)
  const left_at = await tab.run(() => window.left_at)
  assert.ok(left_at, "the browser didn't bring back the same page")
  assert.deepEqual(await tab.texts("dialog[open] h2"), ["Paused"])
  assert.deepEqual(await tab.texts(".time dd"), [left_at])

  await tab.click("Resume")
  await skate_for(tab, 0.2)
  for (const button of ["Pause", "End the run here"]) await tab.click(button)
  const [tape] = await tab.run(() => JSON.parse(localStorage.plaza).tapes)
  assert.match(tape, new RegExp(`^S+${hold.letter}+S+$`))
  assert.equal(tape.lastIndexOf(hold.letter) + 1, Math.round(parseFloat(left_at) * 60))
}

await with_tab(async tab => {
  await tab.send("Emulation.setTouchEmulationEnabled", { enabled: true })
  for (const [trip_name, trip] of Object.entries(trips)) {
    for (const [hold_name, hold] of Object.entries(holds)) {
      console.log(`${trip_name}, with ${hold_name} held`)
      await expect_paused_and_let_go(tab, trip, hold)
    }
  }

  // A page that's loaded afresh during a run shows the title.
  await tab.visit("/")
  await tab.click("Skate 1975")
  await tab.send("Page.reload")
  await tab.until(() => document.querySelector(".title .start").textContent === "Skate 1975")
})
