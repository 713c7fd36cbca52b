#!/usr/bin/env node
// A browser may freeze a page that's left by Back, and bring it out again for Forward.
import assert from "node:assert/strict"
import { with_tab } from "./support/tab.mjs"

function key(code, windowsVirtualKeyCode, name = code) {
  const send = (tab, type) =>
    tab.send("Input.dispatchKeyEvent", { type, code, key: name, windowsVirtualKeyCode })
  return { down: tab => send(tab, "rawKeyDown"), up: tab => send(tab, "keyUp") }
}

// Each has the letter that it leaves on a run's tape.
const holds = {
  Space: { letter: "s", ...key("Space", 32, " ") },
  "←": { letter: "L", ...key("ArrowLeft", 37) },
}

// The clock is noted as the page goes, since it runs on until then.
async function back_and_forward(tab, meanwhile) {
  await tab.run(() => {
    const note = () => { window.left_at = document.querySelector(".time dd").textContent }
    addEventListener("pagehide", note, { once: true })
    history.back()
  })
  await tab.until(() => location.pathname === "/elsewhere")
  await meanwhile()
  await tab.run(() => history.forward())
  await tab.until(() => location.pathname === "/")
}

async function skate_for(tab, seconds) {
  const start = parseFloat((await tab.texts(".time dd"))[0])
  await tab.until(it => parseFloat(document.querySelector(".time dd").textContent) > it, start + seconds)
}

await with_tab(async tab => {
  for (const [name, hold] of Object.entries(holds)) {
    await tab.open_plaza(0)
    await tab.click("Skate 1970")
    await skate_for(tab, 1)
    await hold.down(tab)
    await skate_for(tab, 0.2)
    await back_and_forward(tab, () => hold.up(tab))
    await tab.frames(10)
    const left_at = await tab.run(() => window.left_at)
    assert.ok(left_at, "the browser didn't bring back the same page")
    assert.deepEqual(await tab.texts("dialog[open] h2"), ["Paused"], `with ${name} held`)
    assert.deepEqual(await tab.texts(".time dd"), [left_at])

    await tab.click("Resume")
    await skate_for(tab, 0.5)
    for (const button of ["Pause", "End the run here"]) await tab.click(button)
    const [tape] = await tab.run(() => JSON.parse(localStorage.plaza).tapes)
    assert.match(tape, new RegExp(`^S+${hold.letter}+S+$`))
    assert.equal(tape.lastIndexOf(hold.letter) + 1, Math.round(parseFloat(left_at) * 60))
  }

  await tab.visit("/")
  assert.deepEqual(await tab.texts(".title .start"), ["Skate 1975"])
})
