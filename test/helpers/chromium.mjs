// Drives the built page in Chromium, for the scripts that need what Stet's page tests can't arrange.
import { spawn, spawnSync } from "node:child_process"
import { once } from "node:events"
import { existsSync, mkdtempSync, readFileSync, rmSync, writeFileSync } from "node:fs"
import { createServer } from "node:http"
import { tmpdir } from "node:os"
import { join } from "node:path"
import { setTimeout as sleep } from "node:timers/promises"

export const prodigy = [53, 48, 30, 35, 17, 36]

// A save of bequest 1, in which these objects have been exhibited this many times.
export function saveOf(shown, times = 0, phase = "arranging") {
  return { bequest: 1, curation: { shown, exhibitions: Array(times).fill(shown), phase } }
}

export async function becomesTrue(condition) {
  for (const deadline = Date.now() + 90_000; Date.now() < deadline; await sleep(50)) {
    if (await condition()) return true
  }
  return false
}

// Opens the page in a browser of its own, and passes it to `steps`.
export async function withPage(flags, steps) {
  const program = [process.env.CHROME_PATH, process.env.CHROME, "chromium", "chromium-browser"]
    .find(name => name && spawnSync(name, ["--version"]).status === 0)
  if (!program) return writeFileSync(process.env.SKIP_FILE, "Chromium wasn't found.")

  const server = await serve(process.env.SITE)
  const profile = mkdtempSync(join(tmpdir(), "six-objects-"))
  const browser = spawn(program, [
    "--headless", "--remote-debugging-pipe", "--disable-background-networking",
    `--user-data-dir=${profile}`, ...flags,
    // Chromium won't start as root with its sandbox.
    ...(process.getuid() === 0 ? ["--no-sandbox"] : []),
  ], { stdio: ["ignore", "ignore", "ignore", "pipe", "pipe"], timeout: 300_000 })
  const exited = once(browser, "exit")
  const send = connect(browser)
  try {
    await steps(await openPage(send, `http://127.0.0.1:${server.address().port}/`))
  } finally {
    send("Browser.close").catch(() => {})
    await exited
    server.close()
    rmSync(profile, { recursive: true, force: true, maxRetries: 10 })
  }
}

async function serve(site) {
  const server = createServer((request, response) => {
    const file = join(site, request.url === "/" ? "index.html" : request.url)
    const type = file.endsWith(".js") ? "text/javascript" : "text/html"
    response.writeHead(200, { "content-type": type })
    response.end(existsSync(file) ? readFileSync(file) : "Some other page")
  })
  await once(server.listen(0, "127.0.0.1"), "listening")
  return server
}

// Returns a function that sends a DevTools command, and waits for its result.
function connect(browser) {
  const waiting = new Map()
  let lastId = 0, unread = ""
  browser.stdio[4].setEncoding("utf8").on("data", chunk => {
    const messages = (unread + chunk).split("\0")
    unread = messages.pop()
    for (const message of messages.map(text => JSON.parse(text))) waiting.get(message.id)?.(message)
  })
  browser.on("exit", () => waiting.forEach(reply => reply({ error: { message: "Chromium ended" } })))
  return (method, params = {}, sessionId) => new Promise((resolve, reject) => {
    waiting.set(++lastId, ({ error, result }) =>
      error ? reject(new Error(`${method}: ${error.message}`)) : resolve(result))
    browser.stdio[3].write(JSON.stringify({ id: lastId, method, params, sessionId }) + "\0")
  })
}

async function openPage(sendToBrowser, address) {
  const { targetId } = await sendToBrowser("Target.createTarget", { url: "about:blank" })
  const { sessionId } = await sendToBrowser("Target.attachToTarget", { targetId, flatten: true })
  const send = (method, params) => sendToBrowser(method, params, sessionId)

  // Runs a function in the page. It can use only its arguments and the page's globals.
  async function run(code, ...values) {
    const expression = `(${code})(...${JSON.stringify(values)})`
    const { result, exceptionDetails } =
      await send("Runtime.evaluate", { expression, awaitPromise: true, returnByValue: true })
    if (exceptionDetails) throw new Error(exceptionDetails.exception.description)
    return result.value
  }

  // A page that's still loading can't be asked.
  async function waitFor(code) {
    if (!await becomesTrue(() => run(code).catch(() => false))) throw new Error(`Never true: ${code}`)
  }

  async function visit() {
    await run(() => { window.isOld = true })
    await send("Page.navigate", { url: address })
    await waitFor(() => !window.isOld && document.querySelector(".museum") !== null)
  }

  async function load(save) {
    await run(text => localStorage.setItem("game", text), JSON.stringify(save))
    await visit()
  }

  const click = (selector, text = "") => run((selector, text) => {
    [...document.querySelectorAll(selector)].find(it => it.textContent.includes(text)).click()
  }, selector, text)

  await visit()
  return { send, sendToBrowser, run, waitFor, load, click }
}
