// Measures what the page really paints, from pictures of it. A style that's worked out can differ
// from that in forced colors.

// With this many pixels across each of the page's, the middle of a thin stroke has its full color.
export const pixelRatio = 2

function luminance(color) {
  const [red, green, blue] = color.map(value => value / 255)
    .map(value => value <= 0.04045 ? value / 12.92 : ((value + 0.055) / 1.055) ** 2.4)
  return 0.2126 * red + 0.7152 * green + 0.0722 * blue
}

// WCAG's ratio, from 1 to 21.
export function contrast(first, second) {
  const [darker, lighter] = [first, second].map(luminance).sort((a, b) => a - b)
  return (lighter + 0.05) / (darker + 0.05)
}

// For each box, the [red, green, blue] of each of its pixels.
export async function colorsIn(page, boxes) {
  const { data } = await page.send("Page.captureScreenshot", { optimizeForSpeed: true })
  const encoded = await page.run(async (data, boxes, ratio) => {
    const bytes = Uint8Array.from(atob(data), letter => letter.charCodeAt(0))
    const picture = await createImageBitmap(new Blob([bytes]))
    const canvas = new OffscreenCanvas(picture.width, picture.height).getContext("2d")
    canvas.drawImage(picture, 0, 0)
    return boxes.map(({ x, y, width, height }) => {
      const sides = [x, y, width, height].map(side => Math.ceil(side * ratio))
      return btoa(Array.from(canvas.getImageData(...sides).data, it => String.fromCharCode(it)).join(""))
    })
  }, data, boxes, pixelRatio)

  return encoded.map(text => Buffer.from(text, "base64")).map(bytes =>
    Array.from({ length: bytes.length / 4 }, (_, at) => [...bytes.subarray(at * 4, at * 4 + 3)]))
}

export function commonest(colors) {
  const groups = [...Map.groupBy(colors, String).values()]
  return groups.reduce((most, group) => group.length > most.length ? group : most)[0]
}

// The commonest color of each element that matches.
export async function colorsOf(page, selector) {
  const boxes = await page.run(selector =>
    [...document.querySelectorAll(selector)].map(it => it.getBoundingClientRect().toJSON()), selector)
  return (await colorsIn(page, boxes)).map(commonest)
}

// This runs in the page, and finds each letter and digit that it shows.
function findLetters() {
  const letters = []
  const texts = document.createTreeWalker(document.body, NodeFilter.SHOW_TEXT)
  while (texts.nextNode()) {
    const [node, parent] = [texts.currentNode, texts.currentNode.parentElement]
    if (parent.closest(".sr-only")) continue
    for (const { index } of node.data.matchAll(/[\p{L}\p{N}]/gu)) {
      const range = new Range()
      range.setStart(node, index)
      range.setEnd(node, index + 1)
      const box = range.getBoundingClientRect().toJSON()
      const frame = (parent.closest("svg") ?? document.body).getBoundingClientRect()
      if (box.width > 0 && box.left >= frame.left && box.right <= frame.right) {
        letters.push({ label: parent.textContent, box, isDrawn: parent instanceof SVGElement })
      }
    }
  }

  return letters
}

// Each letter's contrast with what's behind it, at its strongest pixel. In a drawing, that's found
// by taking the picture again without the labels. Other text has a plain background.
export async function letterContrasts(page) {
  const letters = await page.run(findLetters)
  const boxes = letters.map(letter => letter.box)
  const setFill = fill => page.run(fill => {
    for (const text of document.querySelectorAll("text")) text.style.fill = fill
  }, fill)

  const painted = await colorsIn(page, boxes)
  await setFill("transparent")
  const unlabeled = await colorsIn(page, boxes)
  await setFill("")
  return letters.map(({ label, isDrawn }, index) => {
    const background = commonest(painted[index])
    const ratios = painted[index].map((color, at) =>
      contrast(color, isDrawn ? unlabeled[index][at] : background))
    return { label, isDrawn, ratio: Math.max(...ratios) }
  })
}
