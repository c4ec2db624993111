// Serves a built site on the loopback address, and opens it in a headless Chromium.
import { spawn } from "node:child_process"
import { once } from "node:events"
import { mkdtempSync, readFileSync, rmSync } from "node:fs"
import { createServer } from "node:http"
import { tmpdir } from "node:os"
import { join } from "node:path"

function serve(site) {
  return createServer((request, response) => {
    const file = request.url === "/" ? "index.html" : request.url
    try {
      const body = readFileSync(join(site, file))
      response.setHeader("content-type", file.endsWith(".js") ? "text/javascript" : "text/html")
      response.end(body)
    } catch {
      response.writeHead(404).end()
    }
  }).listen(0, "127.0.0.1")
}

// Returns a function that sends a command of the DevTools protocol, and gives its answer.
function connect(browser) {
  const waiting = []
  let unread = ""
  browser.stdio[4].setEncoding("utf8").on("data", text => {
    const messages = (unread + text).split("\0")
    unread = messages.pop()
    for (const message of messages.map(it => JSON.parse(it))) waiting[message.id]?.(message)
  })

  return (method, params, sessionId) => new Promise((resolve, reject) => {
    const id = waiting.length
    waiting.push(({ error, result }) => error ? reject(new Error(error.message)) : resolve(result))
    browser.stdio[3].write(JSON.stringify({ id, method, params, sessionId }) + "\0")
  })
}

// `use` gets `send` for a command, `run` to call a function in the page, and `load` to start afresh.
export async function withPage(site, use) {
  const server = serve(site)
  await once(server, "listening")
  const origin = `http://127.0.0.1:${server.address().port}`
  const profile = mkdtempSync(join(tmpdir(), "planner-"))
  const browser = spawn(
    process.env.CHROME_PATH || process.env.CHROME || "chromium",
    ["--headless", "--no-sandbox", "--remote-debugging-pipe", `--user-data-dir=${profile}`],
    { stdio: ["ignore", "ignore", "ignore", "pipe", "pipe"], timeout: 540_000 },
  )

  const exited = once(browser, "exit")
  const command = connect(browser)
  const session = async () => {
    const { targetId } = await command("Target.createTarget", { url: "about:blank" })
    const { sessionId } = await command("Target.attachToTarget", { targetId, flatten: true })
    const send = (method, params) => command(method, params, sessionId)
    const run = async (code, ...values) => {
      const { result, exceptionDetails } = await send("Runtime.evaluate", {
        expression: `(${code})(...${JSON.stringify(values)})`,
        awaitPromise: true,
        returnByValue: true,
      })

      if (exceptionDetails) throw new Error(exceptionDetails.exception.description)
      return result.value
    }

    const load = async () => {
      await send("Storage.clearDataForOrigin", { origin, storageTypes: "local_storage" })
      await send("Page.navigate", { url: origin })
      await run(async () => {
        while (!document.querySelector("main")) await new Promise(requestAnimationFrame)
      })
    }

    await use({ send, run, load })
  }

  try {
    await Promise.race([session(), exited.then(() => Promise.reject(new Error("Chromium ended")))])
  } finally {
    command("Browser.close")
    await exited
    server.close()
    rmSync(profile, { recursive: true, force: true, maxRetries: 5 })
  }
}
