#!/usr/bin/env node
// Checks that the built page can be read in light and dark forced colors, which a page test can't
// turn on.
import { withPage } from "./support/chromium.mjs"
import { colorsOf, contrast, letterContrasts, pixelRatio } from "./support/pixels.mjs"

const [tan, red] = [[0xb9, 0xa4, 0x87], [0xc9, 0x58, 0x3e]]

const faults = new Set()

function expect(holds, fault) {
  if (!holds) faults.add(fault)
}

async function checkText(page, where) {
  const letters = await letterContrasts(page)
  expect(letters.some(letter => letter.isDrawn), `${where}: no drawing's label was found`)
  for (const [label, its] of Map.groupBy(letters, letter => letter.label)) {
    const least = Math.min(...its.map(letter => letter.ratio))
    expect(least >= 4.5, `${where}: "${label}" has a contrast of ${least.toFixed(2)}`)
  }
}

async function checkSelection(page, where) {
  const [selected] = await colorsOf(page, ".entry[aria-pressed=true]")
  for (const other of await colorsOf(page, ".entry[aria-pressed=false]")) {
    expect(contrast(selected, other) >= 3, `${where}: the selected row is like the others`)
  }
}

async function checkKey(page, where) {
  const chart = await page.run(() => [".open", ".cover-walls", ".cover-roof", ".cover-mountains"]
    .map(part => getComputedStyle(document.querySelector(`.sky-chart ${part}`)))
    .map((style, index) => (index === 0 ? style.fill : style.stroke).match(/\d+/g)))
  const swatches = await colorsOf(page, ".shares li:not(.cover-neighbors) .swatch")
  expect(String(swatches) === String(chart), `${where}: the key hasn't the chart's colors`)
  expect(String(swatches.slice(1, 3)) === String([tan, red]), `${where}: the key isn't tan and red`)
}

function click(page, label) {
  return page.run(label => {
    [...document.querySelectorAll("button")].find(it => it.textContent.includes(label)).click()
  }, label)
}

function enter(page, label, text) {
  return page.run((label, text) => {
    const field = document.querySelector(`input[aria-label="${label}"]`)
    field.value = text
    for (const name of ["input", "change"]) field.dispatchEvent(new Event(name, { bubbles: true }))
  }, label, text)
}

// The window is made tall enough for all of the page, once that has come to rest.
async function showAll(page) {
  const resize = height => page.send("Emulation.setDeviceMetricsOverride", {
    width: 1440, height, deviceScaleFactor: pixelRatio, mobile: false,
  })

  await resize(1200)
  await resize(await page.run(async () => {
    await new Promise(requestAnimationFrame)
    for (const animation of document.getAnimations()) animation.finish()
    return document.documentElement.scrollHeight
  }))
}

// This marks the selected row and another as failing, puts a name beyond the floor's edge, and
// brings up the gray sky and its notes.
async function spoilLayout(page) {
  await enter(page, "Lowest useful altitude", "20")
  await enter(page, "Pier height", "2.30")
  await click(page, "Pika")
  await enter(page, "From south wall", "0.15")
}

await withPage(process.env.SITE, async page => {
  for (const theme of ["light", "dark"]) {
    await page.send("Emulation.setEmulatedMedia", {
      features: [
        { name: "forced-colors", value: "active" },
        { name: "prefers-color-scheme", value: theme },
      ],
    })

    for (const layout of ["example", "failing"]) {
      await page.load()
      if (layout === "failing") await spoilLayout(page)
      await showAll(page)
      await checkSelection(page, theme)
      if (layout === "example") await checkKey(page, theme)
      for (const screen of ["Floor plan", "Heights", "Building", "Ridge line", "Final sheet"]) {
        await click(page, screen)
        await showAll(page)
        await checkText(page, `${theme}, ${layout}, ${screen}`)
      }
    }
  }
})

for (const fault of faults) console.error(fault)
process.exitCode = faults.size > 0 ? 1 : 0
