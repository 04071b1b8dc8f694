// chromium.stet runs this in the page, ahead of the page's own script.
{
  // Every run gets the same storms, so that a failure repeats.
  let seed = 1
  crypto.getRandomValues = array => {
    const bytes = new Uint8Array(array.buffer, array.byteOffset, array.byteLength)
    for (let i = 0; i < bytes.length; i++) bytes[i] = (seed = (seed * 48271) % 2147483647) >> 8
    return array
  }

  // While `held` is a list, the page's long timers wait in it. That keeps a window shut for as long
  // as it takes to look at it, however slow the machine is. The tab's name carries it over a reload.
  let held = window.name == "held" ? [] : null
  let isHurried = false
  const startTimer = setTimeout
  window.setTimeout = (run, ms, ...rest) =>
    startTimer(() => (held && ms >= 100 ? held.push(() => run(...rest)) : run(...rest)), isHurried ? Math.min(ms, 100) : ms)

  // Whether this page has ever had a window open, however briefly.
  let hasOpened = false
  new MutationObserver(() => (hasOpened ||= !!document.querySelector(".eyepiece:not(.shut)")))
    .observe(document, { subtree: true, childList: true, attributeFilter: ["class"] })

  let wasCached = false
  addEventListener("pageshow", event => (wasCached = event.persisted))

  const nextFrame = () => new Promise(requestAnimationFrame)
  const fadesEnded = () => Promise.allSettled(document.getAnimations().map(animation => animation.finished))

  const find = async (what, look = () => document.querySelector(what)) => {
    const deadline = performance.now() + 60_000
    while (!look()) {
      if (performance.now() > deadline) throw new Error(`${what} never appeared`)
      await nextFrame()
    }
    return look()
  }

  const labelOf = element => element.ariaLabel ?? element.textContent
  const control = label =>
    find(label, () => [...document.querySelectorAll("button, input")].find(it => labelOf(it) == label && !it.disabled))

  window.probe = {
    holdTimers() {
      held = []
      window.name = "held"
    },

    releaseTimers() {
      for (const run of held) startTimer(run)
      held = null
      window.name = ""
    },

    // From now on, a window is shut for only as long as it's held, or a tenth of a second.
    hurryTimers() {
      isHurried = true
    },

    hasOpened: () => `${hasOpened}`,
    wasCached: () => `${wasCached}`,
    logbookLines: () => `${JSON.parse(localStorage.logbook).entries.length}`,

    waitFor: async selector => void (await find(selector)),
    label: async selector => labelOf(await find(selector)),
    text: async selector => (await find(selector)).textContent,
    count: selector => `${document.querySelectorAll(selector).length}`,

    // The first element that has a place on the page, but that a style has made invisible.
    async firstInvisible() {
      await fadesEnded()
      const isInvisible = it => it.checkVisibility() && !it.checkVisibility({ opacityProperty: true, visibilityProperty: true })
      return [...document.querySelectorAll(".page *")].find(isInvisible)?.cloneNode().outerHTML
    },

    async waitForPaint(selector) {
      const pen = (await find(selector)).getContext("2d")
      await find(`paint on ${selector}`, () => pen.getImageData(0, 0, 1, 1).data[3])
    },

    // This is what a browser does to a canvas when its graphics process restarts.
    async wipe(selector) {
      for (const canvas of document.querySelectorAll(selector)) {
        canvas.dispatchEvent(new Event("contextlost"))
        canvas.getContext("2d").reset()
        canvas.dispatchEvent(new Event("contextrestored"))
      }
      await nextFrame()
    },

    // Wipes every canvas but the rain's, which is never the same twice, and names the kinds that
    // don't come back as they were.
    async lostToWipe() {
      const still = "canvas:not(.rain)"
      const before = [...document.querySelectorAll(still)].map(canvas => [canvas, canvas.toDataURL()])
      await probe.wipe(still)
      const lost = before.filter(([canvas, picture]) => canvas.isConnected && canvas.toDataURL() != picture)
      return [...new Set(lost.map(([canvas]) => canvas.className))].join(", ")
    },

    // The whole document, less what the earlier answers account for: their ticks, the window's
    // number, the ladder's rung, and whether the latest is on offer to be taken back.
    unexplainedMarkup(answered, strength, isOnOffer) {
      const page = document.documentElement.cloneNode(true)
      if (isOnOffer == "true") page.querySelector(".take-back").toggleAttribute("disabled")
      page.querySelectorAll(".eyepiece path").forEach((tick, i) => {
        if (i < answered) tick.classList.remove("answered", "yes")
        if (!tick.classList.length) tick.removeAttribute("class")
      })
      for (const rung of page.querySelectorAll(".ladder li")) {
        if (rung.textContent == strength) rung.ariaCurrent = "false"
      }
      const markup = page.outerHTML.replace(`Window ${+answered + 1} of`, "Window ? of")
      return `${location.href} has its focus on ${document.activeElement.tagName} in ${markup}`
    },

    async click(label) {
      (await control(label)).click()
      await nextFrame()
    },

    async slide(label, value) {
      Object.assign(await control(label), { value }).dispatchEvent(new Event("input", { bubbles: true }))
      await nextFrame()
    },

    // Lets every fade finish, and gives the element's place on the page.
    async bringIntoView(selector) {
      const element = await find(selector)
      element.scrollIntoView({ block: "center", behavior: "instant" })
      await fadesEnded()
      const box = element.getBoundingClientRect()
      const [x, y, width, height] = [box.x + scrollX, box.y + scrollY, box.width, box.height].map(Math.round)
      return JSON.stringify({ x, y, width, height, scale: 1 })
    },

    // Both are in base64, and the result has three bytes for each pixel.
    async decodePng(png) {
      const picture = await createImageBitmap(new Blob([Uint8Array.from(atob(png), c => c.charCodeAt())]))
      const pen = new OffscreenCanvas(picture.width, picture.height).getContext("2d")
      pen.drawImage(picture, 0, 0)
      const colors = pen.getImageData(0, 0, picture.width, picture.height).data.filter((_, i) => i % 4 != 3)
      return btoa(Array.from(colors, level => String.fromCharCode(level)).join(""))
    },
  }
}
