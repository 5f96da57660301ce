#!/usr/bin/env node
// Plays the built page for half an hour of its own time, and then times the looking back.
import assert from "node:assert/strict"
import { after, test } from "node:test"
import { openStudio } from "./studio/studio.mjs"

const studio = await openStudio(process.env.SITE)
after(() => studio.close())

const notes = 30 * 60 * 4
const limitMs = 250

// These two run in the page. Four notes a second go round the keys, so there are many rulers.
// What the page showed at each of the `wanted` notes is kept.
async function perform(notes, wanted) {
  // No buffer could hold so much sound.
  delete window.AudioContext
  document.querySelector(".page").style.display = "none"

  const codes = [..."AWSEDFTGYHUJ"].map(letter => `Key${letter}`)
  const send = (type, code) =>
    document.querySelector(".page").dispatchEvent(new KeyboardEvent(type, { code, bubbles: true }))
  const texts = selector => [...document.querySelectorAll(selector)].map(part => part.textContent)
  window.evidence = () => texts(".proclamation, .race, .recent")

  const seen = {}
  for (let note = 1; note <= notes; note++) {
    const code = codes[(Math.floor(note / 16) * 7 + [0, 4, 7, 0][note % 4]) % 12]
    send("keydown", code)
    await studio.skip(0)
    await studio.skip(250)
    send("keyup", code)
    await studio.skip(0)
    if (wanted.includes(note)) seen[note] = evidence()
  }

  document.querySelector(".page").style.display = ""
  return { seen, rulers: texts(".own small") }
}

// Moves the slider to a note, or clicks a ruler, and waits until nothing is on the move.
async function goTo({ note, ruler }) {
  await studio.painted()
  const start = performance.now()
  if (note) {
    const slider = document.querySelector(".look-back input")
    slider.value = note
    slider.dispatchEvent(new Event("input", { bubbles: true }))
  } else {
    document.querySelectorAll(".own button")[ruler].click()
  }

  await studio.painted()
  const moves = document.querySelector("main").getAnimations({ subtree: true })
  await Promise.allSettled(moves.filter(move => move instanceof CSSTransition).map(move => move.finished))

  const text = selector => document.querySelector(selector)?.textContent
  return {
    ms: performance.now() - start,
    evidence: evidence(),
    place: text(".looking-back"),
    points: text(".race .ruler small"),
    column: text(".ledger th:nth-child(3)"),
    reasons: [...document.querySelectorAll(".why li")].map(reason => reason.textContent),
  }
}

// The best of three, so that a busy machine isn't taken for a slow page.
async function timed(page, moment) {
  const tries = []
  for (let round = 0; round < 3; round++) {
    await page.run(goTo, { note: 3000 })
    tries.push(await page.run(goTo, moment))
  }

  const best = Math.min(...tries.map(shown => shown.ms))
  console.log(JSON.stringify(moment), tries.map(shown => `${shown.ms.toFixed(0)} ms`).join(", "))
  assert.ok(best < limitMs, `${JSON.stringify(moment)} took ${best} ms`)
  return tries[0]
}

test("in a half-hour performance, any moment appears within a quarter of a second", () =>
  studio.visit(async page => {
    const wanted = [1, 100, notes / 2, notes - 1, notes]
    const { seen, rulers } = await page.run(perform, notes, wanted)
    assert.ok(rulers.length > 400, `there are only ${rulers.length} rulers`)
    await page.click("Show the votes")

    for (const note of wanted) {
      const shown = await timed(page, { note })
      assert.equal(shown.place, `Looking back: note ${note} of ${notes}`)
      assert.deepEqual(shown.evidence, seen[note])
      if (note > 1) assert.ok(shown.column.includes(`: ${shown.points}`), shown.column)
    }

    for (const ruler of [0, 200, rulers.length - 1]) {
      const shown = await timed(page, { ruler })
      const [note, lead] = rulers[ruler].match(/\d+/g).map(Number)
      const points = shown.reasons.map(reason => Number(reason.split(" ")[1].replace("−", "-")))
      assert.equal(shown.place, `Looking back: note ${note} of ${notes}`)
      assert.equal(points.reduce((sum, each) => sum + each), lead)
    }
  }))
