#!/usr/bin/env node
// Customers send the built server all that it will take, at the largest size. The shop then has to
// be able to open its screens, each within a request's limits on memory and time.
import assert from "node:assert/strict";
import { spawn } from "node:child_process";
import { mkdtempSync, rmSync } from "node:fs";
import { once } from "node:events";
import { request } from "node:http";
import { createInterface } from "node:readline";
import { text } from "node:stream/consumers";
import { setTimeout as sleep } from "node:timers/promises";

const { PROGRAM, URL: site } = process.env;
const password = "a-long-password";
const longest = "💻".repeat(2000);
const checkIn = { computer: { kind: "laptop", model: "💻".repeat(80), problem: longest }, ceiling: 5 };

const data = mkdtempSync("data-");
const server = spawn(PROGRAM, {
  env: { ...process.env, DATA: data, SMTP: "log", ADMIN_EMAIL: "admin@example.com", ADMIN_PASSWORD: password },
  stdio: ["ignore", "ignore", "pipe"],
  timeout: 300_000,
});
const stopped = once(server, "exit");

// The server logs its mail, which has the codes to join.
const codes = [];
createInterface(server.stderr).on("line", line => {
  const found = line.match(/mail: +(\w{4}-\w{4}-\w{4})$/);
  if (found) codes.push(found[1]);
});

async function waitFor(what, ask) {
  for (let tries = 0; tries < 3000; tries++) {
    const answer = await ask();
    if (answer) return answer;
    await sleep(10);
  }
  assert.fail(`gave up waiting for ${what}`);
}

// A person is their cookie.
async function call(cookie, name, args = {}) {
  const headers = { cookie, "content-type": "application/json", "idempotency-key": crypto.randomUUID() };
  const sent = request(new URL(`/_calls/${name}`, site), { method: "POST", headers });
  const [reply] = await once(sent.end(JSON.stringify(args)), "response");
  const cookies = (reply.headers["set-cookie"] ?? []).map(line => line.split(";")[0]);
  return { status: reply.statusCode, text: await text(reply), cookie: cookies.join("; ") };
}

async function mustCall(person, name, args) {
  const reply = await call(person, name, args);
  if (reply.status !== 200) assert.fail(`${name} got ${reply.status} ${reply.text}`);
  return reply;
}

async function join(name) {
  const form = { name, email: `${name}@example.com`, password };
  await mustCall("", "account/join", { ...form, code: null });
  const code = await waitFor("a code", () => codes.pop());
  return (await mustCall("", "account/join", { ...form, code })).cookie;
}

// Repeats a call, eight at a time, until it's been made `times` times or is over a limit.
async function flood(person, name, args, times) {
  await Promise.all(Array.from({ length: 8 }, async () => {
    while (times-- > 0) {
      const reply = await call(person, name, args);
      if (reply.status === 409) return;
      assert.equal(reply.status, 200, reply.text);
    }
  }));
}

async function openBench(manager) {
  await mustCall(manager, "bench/counts");
  await mustCall(manager, "people/disabled_ids");
  const query = { search: "", filter: "", sort: "", page: 1, page_size: 25 };
  for (const shelf of ["to_do", "waiting", "pickup", "every_job"]) {
    await mustCall(manager, "bench/list", { shelf, query });
  }
}

async function oneCustomerWrites(manager) {
  const mal = await join("mal");
  const id = JSON.parse((await mustCall(mal, "customer/check_in", checkIn)).text);
  await flood(mal, "history/send_message", { id, message: longest }, 20_000);
  await openBench(manager);
  await mustCall(manager, "history/list", { id });
  await mustCall(manager, "jobs/is_customer_disabled", { id });
}

// Ten bundles of 20 steps fill a job, and every field is as long as it can be.
async function theLargestJobIsBundled(manager) {
  const ann = await join("ann");
  const id = JSON.parse((await mustCall(ann, "customer/check_in", checkIn)).text);
  const plan = async () => JSON.parse((await mustCall(ann, "jobs/one", { id })).text).plan;
  const name = "💻".repeat(100);
  const added = Array(20).fill({ title: name, cost: 500, reason: "💻".repeat(1000) });
  for (let count = 0; count < 10; count++) await mustCall(manager, "shop/add_bundle", { id, name, added });

  const request = { waiting: (await plan()).steps, ceiling: 100_000, replaces: 5 };
  await mustCall(ann, "customer/approve", { id, seen: request });
  await mustCall(manager, "shop/withdraw_bundle", { id, position: 0 });
  const seen = Array(20).fill({ cost: 500, standing: "in_line" });
  await mustCall(ann, "customer/turn_down", { id, position: 199, seen });
  assert.deepEqual(
    (await plan()).steps.map(step => step.stage),
    [...Array(20).fill("withdrawn"), ...Array(160).fill("cleared"), ...Array(20).fill("turned_down")],
  );
  await flood(ann, "history/send_message", { id, message: longest }, 500);
  await openBench(manager);
}

// Steps that are already done fill a job, and use its whole ceiling.
async function theLargestJobIsAlreadyDone(manager) {
  const bo = await join("bo");
  const id = JSON.parse((await mustCall(bo, "customer/check_in", { ...checkIn, ceiling: 100_000 })).text);
  const step = { id, title: "💻".repeat(100), cost: 500, reason: "💻".repeat(1000), is_done: true };
  for (let count = 0; count < 200; count++) await mustCall(manager, "shop/add_step", step);

  assert.match((await call(manager, "shop/add_step", { ...step, cost: 0 })).text, /more than 200 steps/);
  const { steps } = JSON.parse((await mustCall(bo, "jobs/one", { id })).text).plan;
  assert.deepEqual(steps.map(it => it.stage), Array(200).fill("finished"));
  assert.equal(JSON.parse((await mustCall(bo, "history/list", { id })).text).length, 201);
  await mustCall(bo, "customer/stop", { id, bill: 100_000 });
}

// Each keeps to a customer's daily limit, and together they leave 40,000 jobs on the bench.
async function aCrowdChecksIn(manager) {
  const crowd = [];
  while (crowd.length < 80) crowd.push(await join(`visitor-${crowd.length}`));
  const toDo = async () => JSON.parse((await mustCall(manager, "bench/counts")).text).to_do;
  const before = await toDo();
  for (let at = 0; at < crowd.length; at += 8) {
    await Promise.all(crowd.slice(at, at + 8).map(person => flood(person, "customer/check_in", checkIn, 500)));
  }
  assert.equal(await toDo(), before + 40_000);
  await openBench(manager);
  await mustCall(manager, "people/list");
  await mustCall(crowd[0], "jobs/mine");
}

// However many invitations a manager leaves behind, they can still be dismissed.
async function aManagerInvitesACrowd(manager) {
  const mia = await join("mia");
  const { id } = JSON.parse((await mustCall(manager, "people/list")).text).find(it => it.name === "mia");
  await mustCall(manager, "people/set_role", { id, role: "manager" });
  let sent = 0;
  await Promise.all(Array.from({ length: 8 }, async () => {
    while (sent < 10_000) {
      const email = `${String(sent++).padStart(64, "m")}@example.com`;
      await mustCall(mia, "people/invite", { name: "💻".repeat(100), email, role: "manager" });
    }
  }));
  const reply = await mustCall(manager, "people/set_disabled", { id, is_disabled: true });
  assert.equal(JSON.parse(reply.text).length, sent);
}

try {
  await waitFor("the server", () => fetch(new URL("/healthz", site)).then(reply => reply.ok, () => false));
  const manager = (await mustCall("", "account/sign_in", { email: "admin@example.com", password })).cookie;
  await aCrowdChecksIn(manager);
  await oneCustomerWrites(manager);
  await theLargestJobIsBundled(manager);
  await theLargestJobIsAlreadyDone(manager);
  await aManagerInvitesACrowd(manager);
} finally {
  server.kill();
  await stopped;
  rmSync(data, { recursive: true });
}
