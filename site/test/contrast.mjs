#!/usr/bin/env node
// Looks at the built page with forced colors on, as in a high-contrast theme.
import assert from "node:assert/strict"
import { after, test } from "node:test"
import { contrast } from "./studio/picture.mjs"
import { boxesOf, resize, setTheme, takePicture } from "./studio/screen.mjs"
import { openStudio } from "./studio/studio.mjs"

const studio = await openStudio(process.env.SITE)
after(() => studio.close())

const themes = ["dark", "light"]
const area = box => box.width * box.height

const afterTheOpening = (theme, steps) =>
  studio.visit(async page => {
    // Rendering the sound would only slow the waits.
    await page.run(() => delete window.AudioContext)
    await resize(page, 1280, 800)
    await setTheme(page, theme)
    await page.playTheOpening()
    await steps(page)
  })

async function pictureWithout(page, selector) {
  await page.run(selector => {
    document.adoptedStyleSheets = [new CSSStyleSheet()]
    document.adoptedStyleSheets[0].replaceSync(`${selector} { visibility: hidden }`)
  }, selector)

  const picture = await takePicture(page)
  await page.run(() => void (document.adoptedStyleSheets = []))
  return picture
}

// For each match, how many pixels plainly change when it's hidden, or when its `part` is.
async function ink(page, selector, part = "") {
  const [shown, hidden] = [await takePicture(page), await pictureWithout(page, selector + part)]
  return (await boxesOf(page, selector)).map(box => shown.changes(hidden, box))
}

async function assertSolid(page, selector, count) {
  const [boxes, pixels] = [await boxesOf(page, selector), await ink(page, selector)]
  assert.equal(boxes.length, count)
  boxes.forEach((box, at) => assert.ok(pixels[at] >= area(box) / 2, `${selector} ${at} has ${pixels[at]}`))
}

async function assertCrowned(page, selector, count) {
  const pixels = await ink(page, selector, "::before")
  assert.equal(pixels.filter(size => size >= 50).length, count, `${selector} has crowns of ${pixels}`)
}

// The middle of a number's disc holds nothing but the digit and what's behind it.
async function assertNumbersCanBeRead(page) {
  const [picture, discs] = [await takePicture(page), await boxesOf(page, ".step")]
  assert.equal(discs.length, 10)
  for (const { left, top, right, bottom } of discs) {
    const pixels = picture.within({ left: left + 5, top: top + 5, right: right - 5, bottom: bottom - 5 })
    assert.ok(contrast(Math.min(...pixels), Math.max(...pixels)) >= 4.5)
  }
}

// The keys of which a tenth has plainly changed. A white one is judged below the black ones.
async function litKeys(page, allUp) {
  const [picture, keys, names] = [await takePicture(page), await boxesOf(page, ".key"), await page.texts(".key b")]
  return names.filter((name, at) => {
    const face = { ...keys[at], top: name.length === 1 ? keys[1].bottom : keys[at].top }
    return picture.changes(allUp, face) > picture.within(face).length / 10
  })
}

for (const theme of themes) {
  test(`in a ${theme} theme, the keys show their color, their crown, their number and being held`, () =>
    afterTheOpening(theme, async page => {
      const allUp = await takePicture(page)
      const faces = async selector =>
        (await boxesOf(page, selector)).map(key => allUp.at(key.left + key.width * 0.45, key.top + 10))
      const [blacks, whites] = [await faces(".key.black"), await faces(".key:not(.black)")]
      assert.ok(Math.max(...blacks) < 0.05 && Math.min(...whites) > 0.8, `${blacks} and ${whites}`)

      for (const [letter, name] of [["h", "A"], ["t", "F♯"], ["a", "C"]]) {
        await page.keyDown(letter)
        await page.wait(letter === "h" ? 1 : 0.1)
        assert.deepEqual(await litKeys(page, allUp), [name])
        await assertCrowned(page, ".key.home", 2)
        await assertNumbersCanBeRead(page)
        await page.keyUp(letter)
      }
    }))

  test(`in a ${theme} theme, the race and the recent notes show their bars, and the scale its keys`, () =>
    afterTheOpening(theme, async page => {
      await page.keyDown("h")
      await page.wait(1)
      await assertSolid(page, ".race .bar", 12)
      await assertCrowned(page, ".race .ruler .bar", 1)
      await assertSolid(page, ".weight", 6)

      await page.keyUp("h")
      await page.wait(3)
      assert.equal(await page.headline(), "A minor rules")
      const allUp = await takePicture(page)
      await page.click("Hear the scale")
      await page.wait(0.2)
      for (const name of "ABCDEFGA") {
        assert.deepEqual(await litKeys(page, allUp), [name])
        await page.wait(0.4)
      }
    }))

  test(`in a ${theme} theme, Lead and Held fill up, and the line marks who ruled`, () =>
    afterTheOpening(theme, async page => {
      const empty = await takePicture(page)
      await page.play("h:6")
      await page.wait(0.5)
      const filling = await takePicture(page)
      const shares = await page.run(() => [...document.querySelectorAll("progress")].map(bar => bar.position))
      assert.ok(shares[0] === 1 && 0.3 < shares[1] && shares[1] < 0.9, `${shares}`)
      for (const [at, bar] of (await boxesOf(page, "progress")).entries()) {
        const isFilled = across => {
          const point = [bar.left + bar.width * across, bar.top + bar.height / 2]
          return contrast(empty.at(...point), filling.at(...point)) >= 3
        }

        assert.deepEqual([0.1, 0.95].map(isFilled), [true, shares[at] === 1])
      }

      await page.wait(3)
      const now = await takePicture(page)
      await page.run(() => document.querySelector(".own button").click())
      const past = await takePicture(page)
      const marked = (await boxesOf(page, ".own .ruler")).map(ruler => past.changes(now, ruler) > area(ruler) / 2)
      assert.deepEqual(marked, [true, false])
    }))
}

// This runs in the page. It gives the box of every text, of every shape that holds nothing, and of
// everything that wears a crown, in an order that no theme changes.
function findParts() {
  const parts = []
  for (const element of document.querySelectorAll(".page *")) {
    // A control that's disabled is meant to be faint.
    if (element.closest(":disabled")) continue

    const name = `${element.closest("[class]").getAttribute("class")} ${element.localName}`
    const add = (kind, { left, top, right, bottom }, more = 0) =>
      parts.push({ kind, name: `${kind} in ${name}`, box: { left, top: top - more, right, bottom } })

    if (element.matches(":empty")) add("shape", element.getBoundingClientRect())
    if (getComputedStyle(element, "::before").clipPath !== "none") add("crown", element.getBoundingClientRect(), 8)
    for (const text of [...element.childNodes].filter(node => node instanceof Text)) {
      const range = new Range()
      range.selectNode(text)
      add("text", range.getBoundingClientRect())
    }
  }

  return parts
}

async function plainParts(page, theme) {
  await setTheme(page, theme)
  const shown = await takePicture(page)
  const without = {
    shape: await pictureWithout(page, ".page :empty"),
    crown: await pictureWithout(page, "::before"),
  }

  return (await page.run(findParts)).map(({ kind, name, box }) => {
    if (kind !== "text") return { name, isPlain: shown.changes(without[kind], box) >= 10 }
    const pixels = shown.within(box).sort((a, b) => a - b)
    return { name, isPlain: contrast(pixels[0], pixels.at(-1)) >= 3 }
  })
}

const scenes = {
  "a challenger is leading": async page => {
    await page.play("t h:6")
    await page.keyDown("u")
    await page.keyDown("h")
    await page.wait(0.5)
  },
  "a coronation is looked back at": async page => {
    await page.play("h:6")
    await page.wait(3)
    await page.run(() => document.querySelector(".own button").click())
  },
  "the scale is playing": page => page.click("Hear the scale"),
  "a tune is playing, with two performances aside": async page => {
    await page.click("Start over")
    await page.play("s")
    await page.run(() => document.querySelector(".tunes button").click())
    await page.wait(3)
  },
  "a challenge has been won, and the next is under way": async page => {
    await page.click("Challenges")
    await page.play("h:3 d:2 h:5")
    await page.wait(3)
    await page.click("Next")
    await page.play("g")
  },
}

for (const [scene, steps] of Object.entries(scenes)) {
  test(`all that's plain in the usual colors is plain in forced ones, while ${scene}`, () =>
    afterTheOpening("usual", async page => {
      // The whole page fits in this.
      await resize(page, 1280, 1400)
      await steps(page)
      await page.wait(0.1)
      const usual = await plainParts(page, "usual")
      assert.ok(usual.filter(part => part.isPlain).length > 100)

      const lost = new Set()
      for (const theme of themes) {
        const forced = await plainParts(page, theme)
        assert.equal(forced.length, usual.length)
        forced.forEach((part, at) => usual[at].isPlain && !part.isPlain && lost.add(`${theme}: ${part.name}`))
      }

      assert.deepEqual([...lost], [])
    }))
}
