#!/usr/bin/env node
// Checks that the built page can be read in light and dark forced colors, which a page test can't
// turn on.
import { withPage } from "./support/chromium.mjs"
import { colorsOf, contrast, letterContrasts, pixelRatio } from "./support/pixels.mjs"

const [tan, red] = [[0xb9, 0xa4, 0x87], [0xc9, 0x58, 0x3e]]

const faults = new Set()

function expect(holds, fault) {
  if (!holds) faults.add(fault)
}

async function checkText(page, where, selector) {
  const letters = await letterContrasts(page, selector)
  expect(letters.length > 0, `${where}: there's no text in ${selector}`)
  for (const [label, its] of Map.groupBy(letters, letter => letter.label)) {
    const least = Math.min(...its.map(letter => letter.ratio))
    expect(least >= 4.5, `${where}: "${label}" has a contrast of ${least.toFixed(2)}`)
  }
}

async function checkSelection(page, where) {
  const [selected] = await colorsOf(page, ".entry[aria-pressed=true]")
  for (const other of await colorsOf(page, ".entry[aria-pressed=false]")) {
    expect(contrast(selected, other) >= 3, `${where}: the selected row is like the others`)
  }
}

async function checkKey(page, where) {
  const swatches = await colorsOf(page, ":is(.cover-walls, .cover-roof) .swatch")
  expect(String(swatches) === String([tan, red]), `${where}: the key isn't tan and red`)
}

await withPage(process.env.SITE, async page => {
  await page.send("Emulation.setDeviceMetricsOverride", {
    width: 1440, height: 1000, deviceScaleFactor: pixelRatio, mobile: false,
  })

  for (const theme of ["light", "dark"]) {
    await page.send("Emulation.setEmulatedMedia", {
      features: [
        { name: "forced-colors", value: "active" },
        { name: "prefers-color-scheme", value: theme },
      ],
    })

    await page.load()
    await checkText(page, theme, ".entry, .cardinal, .floor-plan > text")
    await checkSelection(page, theme)
    await checkKey(page, theme)
  }
})

for (const fault of faults) console.error(fault)
process.exitCode = faults.size > 0 ? 1 : 0
