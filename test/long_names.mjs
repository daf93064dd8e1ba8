#!/usr/bin/env node
// Times the built page in Chromium, for households whose last names have several words. A page
// test can't do this, since its clock stands still while the page works.
import { spawn } from "node:child_process"
import { once } from "node:events"
import { mkdtemp, readFile, rm } from "node:fs/promises"
import { createServer } from "node:http"
import { tmpdir } from "node:os"
import { extname, join } from "node:path"

const address = { street: "8 Harbor Row", town: "Portland, ME 04101" }
const itinerary = { moves: [{ address, period: { first: 20878 } }] }
const staying = (first, last, more) => ({ names: { first, last, ...more } })
const leaving = (first, last, more) => ({ ...staying(first, last, more), itinerary })

const five = [
  leaving("María del Carmen", "López de la Fuente", {
    titles: ["mrs"],
    other_firsts: ["Carmen", "Mamen"],
    former_lasts: ["López de la Cruz"],
  }),
  leaving("Ana Sofía", "de la Cruz López", { other_firsts: ["Sofi"] }),
  { ...leaving("María José", "de la Cruz López", { other_firsts: ["Majo"] }), is_child: true },
  staying("Juan Carlos", "de la Cruz López"),
  staying("José Luis", "de la Cruz García", { titles: ["mr"], other_firsts: ["Pepe"] }),
]

const eleven = [
  ["María Elena", "Malena"], ["José Luis", "Pepe"], ["Ana Sofía", "Sofi"], ["Juan Carlos", "Juanca"],
  ["Rosa María", "Rosi"], ["Luis Miguel", "Luismi"], ["Carmen", "Mamen"], ["Pedro", "Perico"],
  ["Isabel", "Chabela"], ["Francisco", "Paco"], ["Teresa", "Tere"],
].map(([first, nickname], at) => {
  const more = { other_firsts: [nickname], former_lasts: ["López de la Fuente"] }
  return (at < 10 ? leaving : staying)(first, "García de la Cruz", more)
})

const types = { ".html": "text/html", ".js": "text/javascript", ".css": "text/css" }
const server = createServer(async (request, response) => {
  const file = request.url === "/" ? "/index.html" : request.url
  const body = await readFile(join(process.env.SITE, file)).catch(() => null)
  response.writeHead(body ? 200 : 404, { "content-type": types[extname(file)] ?? "" }).end(body)
}).listen(0, "127.0.0.1")

const profile = await mkdtemp(join(tmpdir(), "long-names-"))
const chromium = spawn(
  process.env.CHROME_PATH ?? "chromium",
  ["--headless", "--no-sandbox", "--remote-debugging-pipe", `--user-data-dir=${profile}`],
  { stdio: ["ignore", "ignore", "ignore", "pipe", "pipe"], timeout: 300_000 },
)

// Chromium's messages are JSON, each ended by a zero byte. One request is sent at a time.
let unread = "", onReply, onLoad
chromium.stdio[4].setEncoding("utf8").on("data", chunk => {
  const texts = (unread + chunk).split("\0")
  unread = texts.pop()
  for (const message of texts.map(text => JSON.parse(text))) {
    if (message.id) onReply(message)
    if (message.method === "Page.loadEventFired") onLoad?.()
  }
})

async function send(method, params, sessionId) {
  chromium.stdio[3].write(`${JSON.stringify({ id: 1, method, params, sessionId })}\0`)
  const { result, error } = await new Promise(resolve => (onReply = resolve))
  if (error || result.exceptionDetails) throw new Error(JSON.stringify(error ?? result))
  return result
}

const { targetId } = await send("Target.createTarget", { url: "about:blank" })
const { sessionId } = await send("Target.attachToTarget", { targetId, flatten: true })
await send("Page.enable", {}, sessionId)

// Calls a function in the page.
async function inPage(work, ...args) {
  const expression = `(${work})(...${JSON.stringify(args)})`
  const options = { expression, awaitPromise: true, returnByValue: true }
  return (await send("Runtime.evaluate", options, sessionId)).result.value
}

async function load() {
  const loaded = new Promise(resolve => (onLoad = resolve))
  await send("Page.navigate", { url: `http://127.0.0.1:${server.address().port}/` }, sessionId)
  await loaded
}

async function openWith(people) {
  const form = {
    home: { street: "14 Alder Lane", town: "Keene, NH 03431" },
    people: people.map((person, id) => ({ id, ...person })),
    next_id: people.length,
    is_old_form: false,
  }

  await load()
  await inPage(saved => sessionStorage.setItem("request", saved), JSON.stringify(form))
  await load()
}

// Presses a button, and returns the seconds until `shown` is on the page, with the text of that.
const press = (label, shown) => inPage(async (label, shown) => {
  const button = [...document.querySelectorAll("button, [role=tab]")].find(it => {
    return it.ariaLabel === label || it.textContent.replace(/\d/g, "").trim() === label
  })

  const start = performance.now()
  button.click()
  do await new Promise(resolve => setTimeout(resolve)); while (!document.querySelector(shown))
  const text = document.querySelector(shown).innerText
  return { seconds: (performance.now() - start) / 1000, text }
}, label, shown)

async function expectQuick(limit, label, shown, expected) {
  const { seconds, text } = await press(label, shown)
  console.log(`  ${label}: ${seconds.toFixed(2)} s, of ${limit} at most`)
  if (text !== expected) console.log(`  It says "${text}", and not "${expected}"`)
  if (seconds > limit || text !== expected) process.exitCode = 1
}

async function testLine(line, expected) {
  await inPage(line => {
    const field = document.querySelector("#own-line")
    field.value = line
    field.dispatchEvent(new Event("input", { bubbles: true }))
  }, line)

  await expectQuick(2, "Test it", ".coverage", expected)
  await press("Done", "body:not(:has(.details))")
}

try {
  const covered = "The rule for María del Carmen López de la Fuente covers it."
  console.log("A family of five")
  await openWith(five)
  await press("Envelopes", "#own-line")
  for (let time = 0; time < 3; time++) await testLine("Carmen López de la Fuente", covered)
  await testLine("López de la Fuente, Carmen", covered)
  await testLine("López de la Fuente Carmen", covered)
  await expectQuick(2, "Application", ".manila .names strong", "María del Carmen")

  console.log("The same family, with nothing typed")
  await openWith(five)
  await press("Envelopes", "#own-line")
  await expectQuick(2, "Open Carmen López de la Fuente", ".coverage", covered)

  console.log("The same family, going straight to Application")
  await openWith(five)
  await expectQuick(2, "Application", ".manila .names strong", "María del Carmen")

  // README.md gives this time. Its limit leaves room for a slower machine.
  console.log("Ten leavers and a stayer")
  await openWith(eleven)
  await expectQuick(15, "Application", ".manila .names strong", "María Elena")
} finally {
  await send("Browser.close")
  await once(chromium, "close")
  server.close()
  await rm(profile, { recursive: true, maxRetries: 5 })
}
