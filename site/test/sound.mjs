#!/usr/bin/env node
// Listens to the built page. The tests in src/ only see what's asked of the synthesizer.
import assert from "node:assert/strict"
import { after, test } from "node:test"
import { hide, show } from "./studio/navigation.mjs"
import { countOscillators, record } from "./studio/recording.mjs"
import { openStudio } from "./studio/studio.mjs"

const studio = await openStudio(process.env.SITE)
after(() => studio.close())

// Amplitudes, where 1 is full scale. These are 46 and 80 decibels below that.
const audible = 0.005
const silent = 0.0001

const keys = [..."awsedftgyhujkolp;"]
const range = (low, high) => Array.from({ length: high - low + 1 }, (_, step) => low + step)
const peak = clip => clip.samples.reduce((most, sample) => Math.max(most, Math.abs(sample)), 0)

const setVolume = (page, percent) =>
  page.run(percent => {
    const slider = document.querySelector("[aria-label=Volume]")
    slider.value = percent
    slider.dispatchEvent(new Event("input", { bubbles: true }))
  }, percent)

// The amplitude of one pitch in a clip, through a Hann window.
function strength({ samples, sampleRate }, pitch) {
  const turn = (2 * Math.PI * 440 * 2 ** ((pitch - 69) / 12)) / sampleRate
  let real = 0
  let imaginary = 0
  samples.forEach((sample, at) => {
    const windowed = sample * Math.sin((Math.PI * at) / samples.length) ** 2
    real += windowed * Math.cos(turn * at)
    imaginary += windowed * Math.sin(turn * at)
  })

  return (4 * Math.hypot(real, imaginary)) / samples.length
}

const loudestPitch = (clip, pitches) =>
  pitches.reduce((best, pitch) => (strength(clip, pitch) > strength(clip, best) ? pitch : best))

// Every note of the chord is heard, and up to its highest, nothing else is but their overtones.
function assertChord(clip, chord) {
  const overtones = chord.flatMap(pitch => [pitch + 12, pitch + 19])
  const heard = range(36, chord.at(-1) + 1).filter(pitch => strength(clip, pitch) > audible)
  assert.deepEqual(heard.filter(pitch => chord.includes(pitch) || !overtones.includes(pitch)), chord)
}

function assertSilent(clip) {
  assert.ok(clip.samples.length > 0 && peak(clip) < silent, `it peaks at ${peak(clip)}`)
}

test("each key sounds its own pitch, until it's let go", async () => {
  const { notes, afterward } = await record(studio, async (page, listen) => {
    await page.click("Drone")
    const notes = []
    for (const key of keys) {
      await page.keyDown(key)
      notes.push(await listen(0.4))
      await page.keyUp(key)
    }

    await page.wait(8)
    assert.equal(await countOscillators(page), 0)
    return { notes, afterward: await listen(0.5) }
  })

  assert.deepEqual(notes.map(note => loudestPitch(note, range(47, 89))), range(60, 76))
  notes.forEach((note, step) => assert.ok(strength(note, 60 + step) > 10 * audible))
  assertSilent(afterward)
})

test("a key that's let go fades within half a second", async () => {
  const lateStrength = async isHeld => {
    const clip = await record(studio, async (page, listen) => {
      await page.keyDown("h")
      await page.wait(0.5)
      if (!isHeld) await page.keyUp("h")
      await page.wait(0.5)
      return listen(0.2)
    })

    return strength(clip, 69)
  }

  // The hall still reverberates with it.
  const ratio = (await lateStrength(false)) / (await lateStrength(true))
  assert.ok(ratio < 0.3, `it still has ${ratio} of a held key's amplitude`)
})

test("the drone is the ruler's chord, and nothing is left of the last ruler's", async () => {
  const reigns = [
    { tune: "a:2 g a:2", headline: "C rules", chord: [48, 55, 60] },
    { tune: "d a", headline: "C major rules", chord: [48, 55, 60, 64] },
    { tune: "h:3 d:2 y h:4", headline: "A minor rules", chord: [45, 52, 57, 60] },
    { tune: "a:4 d g:2 f g a:6", headline: "C major rules", chord: [48, 55, 60, 64] },
  ]

  const drones = await record(studio, async (page, listen) => {
    const drones = []
    for (const { tune, headline, chord } of reigns) {
      await page.play(tune)
      await page.wait(8)
      assert.equal(await page.headline(), headline)

      // Each reed has two. One that had only been turned down would still cost the processor.
      assert.equal(await countOscillators(page), 2 * chord.length)
      drones.push(await listen(1))
    }

    return drones
  })

  reigns.forEach(({ chord }, position) => assertChord(drones[position], chord))
})

test("a coronation rings the new ruler's note", async () => {
  const { before, bell } = await record(studio, async (page, listen) => {
    await page.click("Drone")
    await page.play("s")
    await page.wait(0.9)
    const before = await listen(0.3)
    await page.wait(0.1)
    return { before, bell: await listen(0.3) }
  })

  assert.equal(loudestPitch(bell, range(47, 89)), 74)
  assert.ok(strength(before, 74) < audible && audible < strength(bell, 74))
})

test("the scale sounds over the drone, and only the drone is left when it ends or is stopped", async () => {
  const { notes, drones } = await record(studio, async (page, listen) => {
    await page.playTheOpening()

    // The bell has to die away.
    await page.wait(3)
    await page.click("Hear the scale")
    const notes = []
    for (let note = 0; note < 8; note++) notes.push(await listen(0.4))

    const drones = []
    for (const stop of [async () => {}, () => page.click("Hear the scale"), () => page.play("d")]) {
      await stop()
      await page.wait(5)
      assert.equal(await countOscillators(page), 8)
      drones.push(await listen(1))

      // The button has the focus, as after a real click. A key disables it, and must still come up.
      await page.run(() => document.querySelector(".hear-scale").focus())
      await page.click("Hear the scale")
      await page.wait(1)
    }

    return { notes, drones }
  })

  assert.deepEqual(notes.map(note => loudestPitch(note, range(59, 89))), [60, 62, 64, 65, 67, 69, 71, 72])
  for (const note of notes) assert.ok(strength(note, 48) > audible)
  for (const clip of drones) assertChord(clip, [48, 55, 60, 64])
})

test("the switch, the slider, a hidden tab and starting over each silence the drone", async () => {
  const { on, off } = await record(studio, async (page, listen) => {
    const on = []
    const off = []
    await page.play("g")
    await page.wait(7)
    for (const [silence, restore] of [
      [() => page.click("Drone"), () => page.click("Drone")],
      [() => setVolume(page, 0), () => setVolume(page, 80)],
      [() => hide(page), () => show(page)],
      [() => page.click("Start over"), () => page.play("g")],
    ]) {
      await silence()
      await page.wait(4)
      off.push(await listen(0.5))
      await restore()
      await page.wait(4)
      on.push(await listen(1))
    }

    return { on, off }
  })

  off.forEach(assertSilent)
  for (const clip of on) assertChord(clip, [43, 50, 55])
})

test("a volume that's set before the first note counts", async () => {
  const strike = percent =>
    record(studio, async (page, listen) => {
      await setVolume(page, percent)
      await page.keyDown("h")
      return listen(0.25)
    })

  const ratio = strength(await strike(60), 69) / strength(await strike(30), 69)
  assert.ok(Math.abs(ratio - 4) < 0.1, `twice the setting is ${ratio} times the amplitude`)
})

test("every key at once, over the drone and at full volume, doesn't clip", async () => {
  const crash = await record(studio, async (page, listen) => {
    await setVolume(page, 100)
    await page.play("a d g a")
    await page.wait(3)
    for (const key of keys) await page.keyDown(key)
    return listen(2)
  })

  assert.ok(0.3 < peak(crash) && peak(crash) < 1, `it peaks at ${peak(crash)}`)
})
