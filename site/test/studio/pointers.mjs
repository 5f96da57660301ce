// Works the piano with the mouse or a finger.

// Near the foot of a piano key, such as "A4", or in the corner of another page.
const pointOn = (page, label) =>
  page.run(label => {
    const key = document.querySelector(`.key[aria-label="${label}"]`)?.getBoundingClientRect()
    return key ? { x: key.x + key.width / 2, y: key.bottom - 10 } : { x: 1, y: 1 }
  }, label)

// `type` is "mousePressed", "mouseMoved" or "mouseReleased".
export async function mouse(page, type, label) {
  const button = type === "mouseMoved" ? {} : { button: "left", clickCount: 1 }
  await page.send("Input.dispatchMouseEvent", { type, ...(await pointOn(page, label)), ...button })
}

// `type` is "touchStart" or "touchEnd".
export async function touch(page, type, label) {
  const touchPoints = type === "touchEnd" ? [] : [await pointOn(page, label)]
  await page.send("Input.dispatchTouchEvent", { type, touchPoints })
}
