#!/usr/bin/env node
// Leaves the built page with a key down. The tabs of the tests in src/ load a page afresh at
// Forward, and always lose the focus as they're hidden, but a real one does neither.
import assert from "node:assert/strict"
import { after, test } from "node:test"
import { goBack, goElsewhere, goForward, hide, show } from "./studio/navigation.mjs"
import { mouse, touch } from "./studio/pointers.mjs"
import { countOscillators } from "./studio/recording.mjs"
import { openStudio } from "./studio/studio.mjs"

const studio = await openStudio(process.env.SITE)
after(() => studio.close())

const whiteKeys = ["C4", "D4", "E4", "F4", "G4", "A4", "B4", "C5", "D5", "E5"]

async function assertNothingMoreWasPlayed(page) {
  assert.deepEqual(await page.texts(".key.down b"), [])
  assert.deepEqual(await page.texts(".recent b"), ["C", "E", "G", "E", "C", "A"])
  assert.equal(await page.headline(), "C major rules")
  assert.deepEqual(await page.texts(".own b"), ["C major"])
  assert.deepEqual(await page.texts(".hear-scale:enabled"), ["Hear the scale"])

  // The drone has two for each of its four reeds.
  assert.equal(await countOscillators(page), 8)
}

test("a key that's held while going Back is up after Forward, and strikes at the next press", () =>
  studio.visit(async page => {
    await page.playTheOpening()
    await page.keyDown("h")
    await page.wait(0.1)
    await goBack(page)
    await page.keyUp("h")
    await goForward(page)
    await page.wait(10)
    await assertNothingMoreWasPlayed(page)

    await page.keyDown("h")
    assert.deepEqual(await page.texts(".recent b"), ["C", "E", "G", "E", "C", "A", "A"])
  }))

test("a mouse that's held while going Back plays nothing by hovering after Forward", () =>
  studio.visit(async page => {
    await page.playTheOpening()
    await mouse(page, "mousePressed", "A4")
    await page.wait(0.1)
    await goBack(page)
    await mouse(page, "mouseReleased", "A4")
    await goForward(page)
    await page.wait(10)
    for (const key of whiteKeys) await mouse(page, "mouseMoved", key)
    await assertNothingMoreWasPlayed(page)
  }))

const tellWindow = (page, name) => page.run(name => void dispatchEvent(new Event(name)), name)

// Each is a way out and a way back. In the last three, one event is all that the page is told.
const ways = {
  "going Back": [goBack, goForward],
  "going to another address": [goElsewhere, goBack],
  "losing the focus": [page => tellWindow(page, "blur"), page => tellWindow(page, "focus")],
  "being hidden": [hide, show],
  "being put away": [page => tellWindow(page, "pagehide"), page => tellWindow(page, "pageshow")],
}

// A letter, the mouse and a finger each hold a key of their own.
async function holdAChord(page) {
  await page.keyDown("h")
  await mouse(page, "mousePressed", "F4")
  await touch(page, "touchStart", "D5")
  await page.wait(0.1)
  assert.deepEqual(await page.texts(".key.down b"), ["F", "A", "D"])
}

async function letGo(page) {
  await page.keyUp("h")
  await mouse(page, "mouseReleased", "F4")
  await touch(page, "touchEnd")
}

// What's shown straight after an interruption, later on, and at the next press.
const goingOn = (activity, interrupt) =>
  studio.visit(async page => {
    await page.click(activity)
    await page.play("a d g")
    await holdAChord(page)
    await interrupt(page)

    const seen = []
    const look = async () => seen.push(await page.texts(".key.down, .room, .race, .recent, .activities"))
    await look()
    for (const key of whiteKeys) await mouse(page, "mouseMoved", key)
    await page.wait(5)
    await look()
    await page.keyDown("h")
    await look()
    return seen
  })

for (const activity of ["Free play", "Challenges"]) {
  test(`in ${activity}, however the page is left, it goes on as if every key had been let go then`, async t => {
    const expected = await goingOn(activity, letGo)
    for (const [name, [leave, comeBack]] of Object.entries(ways)) {
      // The keys come up while she's away, so the page never hears of it.
      const seen = await goingOn(activity, async page => {
        await leave(page)
        await comeBack(page)
      })

      await t.test(name, () => assert.deepEqual(seen, expected))
    }
  })
}
