// Drives the built site in plain Chromium. That keeps a page alive once it's been left, and brings
// it up again at Back or Forward, which the browser of Stet's page tests never does.
import { spawn } from "node:child_process"
import { once } from "node:events"
import { mkdtemp, readFile, rm } from "node:fs/promises"
import { createServer } from "node:http"
import { tmpdir } from "node:os"
import { extname, join } from "node:path"
import { setTimeout as sleep } from "node:timers/promises"

const contentTypes = { ".html": "text/html", ".js": "text/javascript", ".svg": "image/svg+xml" }
const patienceMs = 30_000

async function serve(folder) {
  const server = createServer(async (request, response) => {
    const { pathname } = new URL(request.url, "http://localhost")
    const file = join(folder, pathname == "/" ? "index.html" : pathname)
    const body = await readFile(file).catch(() => null)
    response.writeHead(body ? 200 : 404, { "content-type": contentTypes[extname(file)] ?? "" })
    response.end(body)
  })
  await once(server.listen(0, "127.0.0.1"), "listening")
  return server
}

// Chromium reads commands from one pipe and answers on another, each a JSON text and a zero byte.
function connect(chromium) {
  const waiting = new Map()
  let lastId = 0, unread = ""
  chromium.stdio[4].setEncoding("utf8").on("data", chunk => {
    const messages = (unread + chunk).split("\0")
    unread = messages.pop()
    for (const message of messages.map(text => JSON.parse(text))) waiting.get(message.id)?.(message)
  })

  return (method, params = {}, sessionId) => new Promise((resolve, reject) => {
    const id = ++lastId
    const timer = setTimeout(() => reject(Error(`${method} got no answer`)), patienceMs).unref()
    waiting.set(id, ({ result, error }) => {
      clearTimeout(timer)
      waiting.delete(id)
      error ? reject(Error(`${method}: ${error.message}`)) : resolve(result)
    })
    chromium.stdio[3].write(JSON.stringify({ id, method, params, sessionId }) + "\0")
  })
}

class Tab {
  static async open(send, origin, browserContextId) {
    const { targetId } =
      await send("Target.createTarget", { url: "about:blank", browserContextId, newWindow: true })
    const { sessionId } = await send("Target.attachToTarget", { targetId, flatten: true })
    return Object.assign(new Tab(), {
      origin,
      send: (method, params) => send(method, params, sessionId),
      openAnother: () => Tab.open(send, origin, browserContextId),
      close: () => send("Target.closeTarget", { targetId }),
    })
  }

  // Calls a function in the page.
  async run(code, ...args) {
    const expression = `(${code})(...${JSON.stringify(args)})`
    const { result, exceptionDetails } =
      await this.send("Runtime.evaluate", { expression, awaitPromise: true, returnByValue: true })
    if (exceptionDetails) throw Error(exceptionDetails.exception.description)
    return result.value
  }

  // A page that's being left can't answer, which counts as "not yet".
  async until(code, ...args) {
    const deadline = Date.now() + patienceMs
    while (!await this.run(code, ...args).catch(() => false)) {
      if (Date.now() > deadline) throw Error(`this never came true: ${code}`)
      await sleep(20)
    }
  }

  drawn() {
    return this.run(() => new Promise(done => requestAnimationFrame(() => setTimeout(done))))
  }

  // Takes a step that leads to some entry of the history, and waits until the page is drawn there.
  async move(step) {
    const place = () => `${navigation.currentEntry?.key} ${performance.timeOrigin}`
    const left = await this.run(place)
    await this.run(() => {
      window.wasLeft = false
      addEventListener("pagehide", () => window.wasLeft = true)
    })
    await step()
    await this.until(`left => (${place})() != left && !!document.querySelector(".round")`, left)
    await this.drawn()
  }

  enter(address) {
    const url = this.origin + address
    return this.move(() => this.send("Page.navigate", { url, transitionType: "typed" }))
  }

  reload() { return this.move(() => this.send("Page.reload")) }

  // The site's entries in the history, by how many steps forward each is. The first entry is blank.
  async history() {
    const { currentIndex, entries } = await this.send("Page.getNavigationHistory")
    return new Map(entries.map((entry, index) => [index - currentIndex, entry.id]).slice(1))
  }

  // Returns true if this brought up another page that had been kept alive.
  async go(steps) {
    const entryId = (await this.history()).get(steps)
    await this.move(() => this.send("Page.navigateToHistoryEntry", { entryId }))
    return this.run(() => window.wasLeft == true)
  }

  async press(label) {
    const point = await this.run(label => {
      const button = [...document.querySelectorAll("button:enabled")]
        .find(button => (button.ariaLabel ?? button.textContent) == label)
      if (!button) throw Error(`there's no ${label} to press`)
      button.scrollIntoView({ block: "nearest" })
      const { x, y, width, height } = button.getBoundingClientRect()
      return { x: x + width / 2, y: y + height / 2 }
    }, label)
    for (const type of ["mousePressed", "mouseReleased"]) {
      await this.send("Input.dispatchMouseEvent", { type, ...point, button: "left", clickCount: 1 })
    }

    await this.drawn()
  }

  texts(selector) {
    return this.run(
      selector => [...document.querySelectorAll(selector)].map(element => element.textContent),
      selector,
    )
  }

  address() { return this.run(() => location.pathname + location.search + location.hash) }
  stored() { return this.run(() => ({ ...localStorage })) }
}

// Runs the tests side by side, each in a tab with storage of its own that starts as `stored`.
export async function runTests(tests, stored) {
  const server = await serve(process.env.SITE)
  const origin = `http://127.0.0.1:${server.address().port}`
  const profile = await mkdtemp(join(tmpdir(), "shuffleboard-"))
  const chromium = spawn(
    process.env.CHROME ?? process.env.CHROME_PATH ?? "chromium",
    [
      "--headless", "--no-sandbox", "--disable-gpu", "--disable-background-networking",
      "--window-size=800,600", "--remote-debugging-pipe", `--user-data-dir=${profile}`,
    ],
    { stdio: ["ignore", "ignore", "ignore", "pipe", "pipe"] },
  )
  const send = connect(chromium)

  await Promise.all(Object.entries(tests).map(async ([title, test]) => {
    try {
      const { browserContextId } = await send("Target.createBrowserContext")
      const setter = await Tab.open(send, origin, browserContextId)
      await setter.send("Page.navigate", { url: `${origin}/icon.svg` })
      await setter.until(stored => !!Object.assign(localStorage, stored), stored)
      const tab = await setter.openAnother()
      await test(tab)
      console.log(`passed: ${title}`)
    } catch (error) {
      console.log(`failed: ${title}\n${error.message}`)
      process.exitCode = 1
    }
  }))

  chromium.kill()
  await once(chromium, "close")
  server.close()
  await rm(profile, { recursive: true, maxRetries: 10 })
}
