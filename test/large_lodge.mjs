#!/usr/bin/env node
// Fills the built server with 20,000 reviews whose notes are all as long as they may be, and asks for
// each report. A request has memory for little more than two copies of those, so this fails if a
// report makes spare ones. Most are one seller's, and every verdict takes the longest way.
import assert from "node:assert/strict"
import { spawn } from "node:child_process"
import { randomUUID } from "node:crypto"
import { once } from "node:events"
import { createInterface } from "node:readline"
import { setTimeout as sleep } from "node:timers/promises"

const guestCount = 40, tripsEach = 500, agentCount = 40
const { PROGRAM, PORT } = process.env
const site = `http://127.0.0.1:${PORT}`, password = "a-long-password"

const server = spawn(PROGRAM, {
  env: { PORT, SMTP: "log", SITE_URL: site, ADMIN_EMAIL: "admin@example.com", ADMIN_PASSWORD: password },
})
process.on("exit", () => server.kill())

// Other lines can be logged between those of one mail, so the mails' lines are also kept apart.
const logs = { all: "", mail: "" }
for (const input of [server.stdout, server.stderr]) {
  createInterface({ input }).on("line", line => {
    logs.all += `${line}\n`
    if (line.startsWith("mail:")) logs.mail += `${line}\n`
  })
}

async function logged(kind, pattern) {
  for (let tries = 0; tries < 600; tries++) {
    const match = logs[kind].match(pattern)
    if (match) return match
    await sleep(100)
  }
  assert.fail(`the server never logged ${pattern}:\n${logs.all.slice(-2000)}`)
}

// Returns a function that calls an export, and keeps its own session.
function newClient() {
  let cookie = ""
  return async (name, args = {}) => {
    const reply = await fetch(`${site}/_calls/${name}`, {
      method: "POST",
      headers: { "content-type": "application/json", "idempotency-key": randomUUID(), origin: site, cookie },
      body: JSON.stringify(args),
    })
    cookie = reply.headers.get("set-cookie")?.split(";")[0] ?? cookie
    const body = await reply.text()
    if (!reply.ok) assert.fail(`${name} got ${reply.status} ${body}\n${logs.all.slice(-1000)}`)
    return JSON.parse(body)
  }
}

async function joined(name) {
  const guest = newClient(), form = { name, email: `${name}@example.com`, password }
  await guest("account/join", { ...form, code: null })
  const [, code] = await logged("mail", new RegExp(`to "${form.email}".*\nmail: +(\\S+)\n`))
  await guest("account/join", { ...form, code })
  return { name, guest }
}

function answers(rating) {
  const answer = { rating, note: "word ".repeat(100) }
  return { boat: answer, rooms: answer, food: answer, wildlife: answer }
}

// One trip in twenty is through a listed agent, and one has a name that no other trip has. The rest
// have typed the name of one who's listed.
function sellerOf(number) {
  if (number % 20 === 0) return { agent: agents[(number / 20) % agentCount] }
  return number % 20 === 1 ? { unlisted: `Typed ${number}` } : { unlisted: "big tours" }
}

async function travel({ name, guest }, seller) {
  const arrives_on = `${new Date().getFullYear() + 2}-01-01`
  const id = await guest("plans/start", { plan: { arrives_on, seller, expected: answers(5) } })
  await manager("desk/mark_arrived", { seen: { id, name, arrives_on, has_expectations: true } })
  await guest("trips/review", { id, found: answers(3) })
}

async function timed(name, args) {
  const start = performance.now()
  const result = await manager(name, args)
  console.log(`${name}: ${Math.round(performance.now() - start)} ms`)
  return result
}

const report = (name, args) => timed(name, { period: "ever", ...args })

await logged("all", /^ready/m)
const manager = newClient(), agents = [], guests = []
await manager("account/sign_in", { email: "admin@example.com", password })
for (let i = 0; i < agentCount; i++) agents.push(await manager("agents/add", { name: `Agent ${i}` }))
const big = await manager("agents/add", { name: "Big Tours" })
for (let i = 0; i < guestCount; i++) guests.push(await joined(`guest${i}`))
await Promise.all(guests.map(async (guest, i) => {
  for (let trip = 0; trip < tripsEach; trip++) await travel(guest, sellerOf(i * tripsEach + trip))
}))

const tally = pairs => ({ guests: guestCount, pairs, expected: 5 * pairs, found: 3 * pairs })
const overview = await report("report/overview")
assert.deepEqual([overview.review_count, overview.unassigned_count], [20_000, 1_000])
assert.deepEqual(overview.subjects.map(it => it.verdict), ["lodge", "lodge", "lodge", "lodge"])

const food = await report("subject_report/read", { subject: "food", seller: null, page: 0 })
assert.deepEqual(food.gaps.everyone, tally(20_000))

const sides = { subject: "food", own: tally(18_000), others: tally(2_000) }
const page = await report("seller_report/read", { id: big, page: 359 })
assert.deepEqual([page.subjects[2], page.noted.length, page.has_older_notes], [sides, 50, false])
assert.deepEqual((await report("seller_report/sheet", { id: big })).subjects[2], sides)

// The desk finds one typed name among them all, and says which agent it meant.
const query = { search: "Typed 19981", filter: "", sort: "", page: 1, page_size: 25 }
const [{ booking, seller }] = (await timed("desk/list", { stage: "reviewed", query })).page.rows
assert.deepEqual((await timed("desk/find_row", { id: booking.id })).seller, seller)
await timed("desk/change_seller", { seen: { id: booking.id, seller }, seller_id: agents[0] })
assert.equal((await report("report/overview")).unassigned_count, 999)

// Renaming the agent has to save all 18,000 of their trips in one change.
await timed("agents/rename", { id: big, name: { was: "Big Tours", now: "Big Tours Ltd" } })
assert.deepEqual((await report("seller_report/sheet", { id: big })).subjects[2], sides)

server.kill()
await once(server, "exit")
