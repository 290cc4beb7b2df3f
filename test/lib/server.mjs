// Starts the built server for a script, and calls it as a page would.
import assert from "node:assert/strict";
import { spawn } from "node:child_process";
import { randomUUID } from "node:crypto";
import { once } from "node:events";
import { setTimeout as sleep } from "node:timers/promises";

export const password = "a-long-password-1";
let log = "";

// Runs the server for as long as `work` takes, which is given the first coordinator.
export async function withServer(moreSettings, work) {
  const settings = { ADMIN_EMAIL: "admin@example.com", ADMIN_PASSWORD: password, SMTP: "log", ...moreSettings };
  const server = spawn(process.env.PROGRAM, { env: { ...process.env, ...settings }, timeout: 300_000 });
  const exited = once(server, "exit");
  for (const stream of [server.stdout, server.stderr]) stream.on("data", (text) => (log += text));
  try {
    await eventually("the server", () => fetch(`${process.env.URL}/healthz`).catch(() => null));
    await work(await signIn("admin"));
  } finally {
    server.kill();
    await exited;
  }
}

// Each call has an idempotency key, as a page's does. The store refuses an account that has used 100,000 in a day.
export function post(who, path, body = {}) {
  const headers = { "content-type": "application/json", cookie: who?.cookie ?? "", "idempotency-key": randomUUID() };
  return fetch(`${process.env.URL}/_calls/${path}`, { method: "POST", headers, body: JSON.stringify(body) });
}

export async function call(who, path, body) {
  const reply = await post(who, path, body);
  const text = await reply.text();
  assert.equal(reply.status, 200, `${path}: ${text}`);
  return JSON.parse(text);
}

export async function eventually(what, attempt) {
  for (let tries = 0; tries < 600; tries++) {
    const result = await attempt();
    if (result) return result;
    await sleep(100);
  }
  assert.fail(`${what} never came`);
}

async function signIn(name) {
  const reply = await post(null, "account/sign_in", { email: `${name}@example.com`, password });
  return { cookie: reply.headers.get("set-cookie").split(";")[0] };
}

export async function invited(office, name, role) {
  const since = log.length;
  await call(office, "people/invite", { name, email: `${name}@example.com`, role });
  const [, code] = await eventually("an invitation", () => log.slice(since).match(/\/reset#(\w+)"/));
  await call(null, "reset/set_password", { code, password });
  const { id } = (await call(office, "people/list")).find((account) => account.name === name);
  return { id, ...(await signIn(name)) };
}
