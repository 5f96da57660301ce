// Takes a tab to the page, away from it, and back.

const isOnThePage = () => !!document.querySelector(".keyboard")
const isElsewhere = () => document.body.textContent === "Elsewhere"

export async function goToThePage(page, url) {
  await page.send("Page.navigate", { url })
  await page.until(isOnThePage)
}

export async function goElsewhere(page) {
  await page.send("Page.navigate", { url: "data:text/html,Elsewhere" })
  await page.until(isElsewhere)
}

// Chromium keeps our page as it was left, to show it again.
async function goThroughHistory(page, steps) {
  const destination = (await page.run(isOnThePage)) ? isElsewhere : isOnThePage
  const { currentIndex, entries } = await page.send("Page.getNavigationHistory")
  await page.send("Page.navigateToHistoryEntry", { entryId: entries[currentIndex + steps].id })
  await page.until(destination)
}

export const goBack = page => goThroughHistory(page, -1)
export const goForward = page => goThroughHistory(page, 1)

export const hide = page => page.run(() => studio.setHidden(true))
export const show = page => page.run(() => studio.setHidden(false))
