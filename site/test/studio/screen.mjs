// Sets the window's size and theme, and looks at what's drawn in it.
import { Picture } from "./picture.mjs"

export const resize = (page, width, height) =>
  page.send("Emulation.setDeviceMetricsOverride", { width, height, deviceScaleFactor: 1, mobile: false })

// `theme` is "dark" or "light" for forced colors, or else "usual". Nothing moves in any of them.
export const setTheme = (page, theme) =>
  page.send("Emulation.setEmulatedMedia", {
    features: [
      { name: "forced-colors", value: theme === "usual" ? "none" : "active" },
      { name: "prefers-color-scheme", value: theme === "light" ? "light" : "dark" },
      { name: "prefers-reduced-motion", value: "reduce" },
    ],
  })

// Where each match is, in the window.
export const boxesOf = (page, selector) =>
  page.run(
    selector => [...document.querySelectorAll(selector)].map(part => part.getBoundingClientRect().toJSON()),
    selector,
  )

export async function takePicture(page) {
  await page.run(() => document.getAnimations().forEach(fade => fade.finish()))
  const { data } = await page.send("Page.captureScreenshot", { optimizeForSpeed: true })
  return new Picture(Buffer.from(data, "base64"))
}
