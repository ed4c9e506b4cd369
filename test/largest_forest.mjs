#!/usr/bin/env node
// Runs the built server with the largest forest that it allows: 500 stands in a grid, every one of
// them planned, with the longest regrowth. It checks the answers, and how long they take.
import assert from "node:assert/strict";
import { spawn } from "node:child_process";
import { randomUUID } from "node:crypto";
import { setTimeout as sleep } from "node:timers/promises";

const [columns, rows] = [25, 20];
const admin = { email: "admin@example.com", password: "a-long-password" };
const slowest = {};
const refusals = [];
let cookie = "";

async function call(name, body) {
  const started = performance.now();
  const reply = await fetch(`${process.env.URL}/_calls/${name}`, {
    method: "POST",
    headers: { "content-type": "application/json", "idempotency-key": randomUUID(), cookie },
    body: JSON.stringify(body),
  });
  const result = await reply.json();
  slowest[name] = Math.max(slowest[name] ?? 0, Math.round(performance.now() - started));
  cookie = reply.headers.get("set-cookie")?.split(";")[0] ?? cookie;
  if (!reply.ok) throw new Error(`${reply.status}: ${result.message}`);
  return result;
}

// The best of three, so that a busy machine doesn't decide the answer.
async function quickest(run) {
  const times = [];
  for (let tries = 0; tries < 3; tries++) {
    const started = performance.now();
    await run();
    times.push(Math.round(performance.now() - started));
  }
  return Math.min(...times);
}

async function refused(run, reason) {
  refusals.push({ reason, ms: await quickest(() => assert.rejects(run(), reason)) });
}

async function waitForServer() {
  for (let tries = 0; tries < 300; tries++) {
    if (await fetch(`${process.env.URL}/healthz`).then((reply) => reply.ok, () => false)) return;
    await sleep(100);
  }
  throw new Error("the server didn't start");
}

function survey(index, owner_id) {
  const [column, row] = [index % columns, Math.floor(index / columns)];
  const neighbors = [...(column > 0 ? [index] : []), ...(row > 0 ? [index + 1 - columns] : [])];
  const spot = { east: column * 140, north: row * 140 };
  return { number: `${index + 1}`, owner_id, area: 2, trees: "pine", spot, neighbors };
}

async function run() {
  await waitForServer();
  await call("account/sign_in", admin);
  const id = await call("forests/start", { name: "Largest" });
  await call("owners/add", { id, name: "Admin", email: admin.email });
  const me = (await call("forests/one", { id })).my_id;
  const count = columns * rows;
  for (let i = 0; i < count; i++) await call("stands/add", { id, details: survey(i, me) });
  await refused(() => call("stands/add", { id, details: survey(count, me) }), /up to 500 stands/);

  // The whole forest is 1,000 ha, so the last stand is the one that takes it over the limit.
  const propose = (largest_clearing, regrowth_years = 40) =>
    call("agreement/propose", { id, terms: { largest_clearing, regrowth_years } });
  await propose(998, 1); // The first 499 choices are quicker with a short regrowth.
  const { this_year, plan } = await call("forests/one", { id });
  const stands = new Map(plan.stands);
  const choose = (stand_id, year) =>
    call("years/choose", { id, stand_id, seen: stands.get(stand_id), year });
  for (let stand = 1; stand < count; stand++) await choose(stand, this_year + 1);
  await propose(998);
  await refused(() => choose(count, this_year), new RegExp(`1000.0 ha.* is ${this_year + 41}`));

  // New terms are checked against every cut.
  await refused(() => propose(997), /can't come into force/);
  await propose(1000);
  await choose(count, this_year);
  stands.get(count).planned = this_year;
  const oneCheck = await quickest(() => choose(count, this_year));
  await refused(() => choose(count, this_year - 1), new RegExp(`fits is ${this_year}`));
  await refused(() => choose(count, 9999), new RegExp(`fits is ${this_year + 49}`));

  // So is a correction, and 0.01 ha more takes the whole forest over the limit.
  const was = survey(count - 1, me);
  was.neighbors.sort((a, b) => a - b);
  const correct = (from, to, confirmed = {}) => {
    const change = { was: { ...was, area: from }, now: { ...was, area: to } };
    return call("stands/correct", { id, stand_id: count, change, confirmed });
  };
  await refused(() => correct(2, 2.01), /over the limit/);
  await correct(2, 1.99);
  await correct(1.99, 2.01, { over: [...stands.keys()] });
  await refused(() => correct(2.01, 2.02), /further over the limit/);
  await correct(2.01, 2.02, { further_over: [...stands.keys()] });

  // This year's cut is only let go once it's confirmed as not made, and then it's marked as made.
  const seen = async () => new Map((await call("forests/one", { id })).plan.stands).get(count);
  await correct(2.02, 2);
  const own = async (name, more) => call(name, { id, stand_id: count, seen: await seen(), ...more });
  await refused(() => own("years/choose", { year: this_year + 1 }), /hasn't been made/);
  await refused(() => own("years/withdraw"), /hasn't been made/);
  await own("years/withdraw", { unmade_cut: this_year });
  await own("years/choose", { year: this_year });
  await own("years/mark_made");
  assert.equal((await seen()).felled, this_year);

  // A joint move has up to ten stands, each of which is checked against the whole forest.
  const move = async (ids, yearOf, more) => {
    const now = new Map((await call("forests/one", { id })).plan.stands);
    const shifts = ids.map((it) => {
      return [it, { owner_id: me, felled: null, from: now.get(it).planned, to: yearOf(it) }];
    });
    const areas = ids.map((it) => [it, now.get(it).area]);
    return call("moves/propose", { id, shifts, areas, ...more });
  };
  const ten = [1, 2, 3, 4, 5, 6, 7, 8, 9, 10];
  await refused(() => move([...ten, 11], () => this_year + 2), /2 to 10 stands/);
  await refused(() => move(ten, (it) => this_year + (it < 10 ? 2 : 50)), /doesn't fit stand 10/);
  const areas = ten.map((it) => [it, 3]);
  await refused(() => move(ten, () => this_year, { areas }), /Stand 10 was 3.0 ha, and is now 2.0/);
  await move(ten, () => this_year);
  await refused(() => move(ten, () => this_year + 2), /hasn't been made/);
  await move(ten, () => this_year + 2, { unmade_cut: this_year });
  const moved = new Map((await call("forests/one", { id })).plan.stands);
  assert(ten.every((it) => moved.get(it).planned === this_year + 2));

  // In a forest of 499 stands, one more can be split off, even from a stand that touches them all.
  const current = async () => (await call("forests/one", { id })).plan;
  await call("stands/remove", { id, stand_id: count, seen: await seen() });
  const others = [...stands.keys()].filter((it) => it !== 1 && it !== count).sort((a, b) => a - b);
  const first = { ...survey(0, me), neighbors: [2, columns + 1] };
  const change = { was: first, now: { ...first, neighbors: others } };
  await call("stands/correct", { id, stand_id: 1, change });
  const split = async (number, neighbors) => {
    const whole = { stand: new Map((await current()).stands).get(1), neighbors };
    const [sides, part] = [neighbors.map((it) => [it, "both"]), { number, area: 0.5, spot: first.spot }];
    return call("stands/split", { id, stand_id: 1, seen: whole, sides, part });
  };
  await refused(() => split("499", others), /Another stand has that number/);
  const borders = (await current()).borders.length;
  const part = await split("1b", others);
  await refused(() => split("1c", [...others, part]), /up to 500 stands/);
  const after = await current();
  const { area, planned } = new Map(after.stands).get(part);
  assert.deepEqual([Number(area), planned], [0.5, this_year + 2]);
  assert.deepEqual([after.stands.length, after.borders.length], [count, borders + count - 1]);
  await call("forests/hand_over", { id, surveyor_id: me });
  const { entries } = await call("logbook/list", { id, before: null });
  assert.equal(entries[0].text, `handed the forest over to Admin (${admin.email})`);
  console.log("The slowest of each call, in milliseconds:", slowest);

  console.log(`One check took ${oneCheck} ms, and the refusals:`, refusals.map((it) => it.ms));

  // Every save in every forest waits for a refusal, and one can be asked for again and again. So
  // none may take much longer than it does to check and save one year.
  for (const { reason, ms } of refusals) {
    assert(ms < 10 * oneCheck, `${reason} took ${ms} ms, and one check ${oneCheck} ms`);
  }
}

const settings = { ADMIN_EMAIL: admin.email, ADMIN_PASSWORD: admin.password };
const server = spawn(process.env.PROGRAM, { env: { ...process.env, ...settings }, stdio: "ignore" });
try {
  await run();
} finally {
  server.kill();
}
