#!/usr/bin/env node
// When a browser resets its graphics it wipes canvases and their pens, and then says so to each.
// This does the same, and expects every pixel back within two seconds' worth of frames.
import assert from "node:assert/strict"
import { with_tab } from "./support/tab.mjs"

function add_hooks() {
  // The page's own sheets aren't in its document, so this notes each canvas as it's given a pen.
  window.pens = new Set()
  const get_context = HTMLCanvasElement.prototype.getContext
  HTMLCanvasElement.prototype.getContext = function (...options) {
    const pen = get_context.apply(this, options)
    pens.add(pen)
    return pen
  }

  // Frames still come while time is held, so any screen can be compared with itself.
  const request_frame = requestAnimationFrame
  let last_frame = 0, time = 0
  window.is_time_held = false
  window.requestAnimationFrame = show => request_frame(now => {
    if (now !== last_frame && !is_time_held) time += 1000 / 60
    last_frame = now
    show(time)
  })

  // The map covers the stage.
  window.pictures = () => {
    const screen = document.querySelector(".review") ?? document
    return [...screen.querySelectorAll("canvas")].map(canvas => canvas.toDataURL()).join()
  }
}

// This waits for any fade to end, and for the sharp picture.
async function hold_still(tab) {
  await tab.frames(40)
  await tab.run(() => { is_time_held = true })
  await tab.frames(50)
  await tab.run(() => { window.whole = pictures() })
}

function let_time_pass(tab) { return tab.run(() => { is_time_held = false }) }

// Only the canvases that are on the GPU are lost, and the browser decides which those are.
const losses = {
  "every canvas": () => true,
  "the document's canvases": canvas => canvas.isConnected,
  "the sheets": canvas => !canvas.isConnected,
  "the small sheets": canvas => !canvas.isConnected && canvas.width < 1000,
}

function wipe(tab, loss = "every canvas") {
  return tab.run(source => {
    for (const pen of [...pens].filter(pen => eval(source)(pen.canvas))) {
      pen.canvas.dispatchEvent(new Event("contextlost"))
      pen.reset()
      pen.canvas.dispatchEvent(new Event("contextrestored"))
    }
  }, `${losses[loss]}`)
}

async function expect_whole(tab, what) {
  for (let frames = 0; frames < 120; frames += 20) {
    await tab.frames(20)
    if (await tab.run(() => pictures() === whole)) return
  }

  assert.fail(`${what} isn't as it was`)
}

await with_tab(async tab => {
  await tab.send("Page.addScriptToEvaluateOnNewDocument", { source: `(${add_hooks})()` })
  await tab.open_plaza(6)
  const save = await tab.run(() => localStorage.plaza)

  await tab.click("Skate 2000")
  await tab.frames(240)
  await tab.click("Pause")
  await hold_still(tab)
  const readouts = await tab.texts(".readouts dd")
  await wipe(tab)
  await tab.click("Resume")
  await expect_whole(tab, "the run")
  assert.deepEqual(await tab.texts(".readouts dd"), readouts)
  await let_time_pass(tab)
  await tab.until(it => document.querySelector(".time dd").textContent > it, readouts[2])

  await tab.visit("/")
  await tab.click("See the map")
  await tab.run(() => {
    const slider = document.querySelector("[aria-label='Year of the ground']")
    slider.value = 1985
    slider.dispatchEvent(new Event("input", { bubbles: true }))
  })
  await hold_still(tab)
  await wipe(tab)
  await expect_whole(tab, "the map")
  assert.deepEqual(await tab.texts(".sliders b"), ["1985", "0.0 s"])
  assert.equal(await tab.run(() => localStorage.plaza), save)

  for (const [screen, ...clicks] of [
    ["the title"],
    ["a run", "Skate 2000", "Pause"],
    ["the time-lapse", "Skate 2000", 200, "Pause", "End the run here", 205],
    ["a watched run", "See the map", "Watch 1990"],
    ["the card", "See the map", "Skate 1975 again", 200, "Pause", "End the run here"],
  ]) {
    await tab.open_plaza(6)
    for (const step of clicks) await (typeof step === "number" ? tab.frames(step) : tab.click(step))
    await hold_still(tab)
    for (const loss of screen === "a run" ? Object.keys(losses) : ["every canvas"]) {
      await wipe(tab, loss)
      await expect_whole(tab, `${screen}, having lost ${loss},`)
    }
  }

  // The map hides the stage, whose picture is needed again for the same year.
  await tab.open_plaza(6)
  for (const button of ["See the map", "Skate 1990 again", "Pause"]) await tab.click(button)
  await hold_still(tab)
  await tab.click("Back to the map")
  await wipe(tab)
  for (const button of ["Skate 1990 again", "Pause"]) await tab.click(button)
  await expect_whole(tab, "a later screen")
})
