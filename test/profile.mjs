#!/usr/bin/env node
// Private words must not be left in the browser's files, where the next person at a shared computer
// could read them. A scene can't show this, since it only sees what the page itself stores.
import assert from "node:assert/strict";
import { mkdtempSync, readdirSync, readFileSync, writeFileSync } from "node:fs";
import { join, resolve } from "node:path";
import { setTimeout as sleep } from "node:timers/promises";
import { chromium, withBrowser } from "./lib/chromium.mjs";
import { call, invited, password, withServer } from "./lib/server.mjs";

if (!chromium) {
  writeFileSync(process.env.SKIP_FILE, "Chromium wasn't found.");
  process.exit(0);
}

// Chromium saves what's in a page's fields a few seconds after they change.
const untilSaved = () => sleep(6_000);

function filesWith(profile, words) {
  const files = readdirSync(profile, { recursive: true, withFileTypes: true }).filter((it) => it.isFile());
  return files.map((it) => join(it.parentPath, it.name)).filter((path) => {
    const bytes = readFileSync(path);
    return ["utf8", "utf16le"].some((encoding) => bytes.includes(Buffer.from(words, encoding)));
  });
}

// Someone signs in, does `work`, goes back to the list, signs out and closes the browser.
async function visit(name, work) {
  const profile = mkdtempSync(resolve("profile-"));
  await withBrowser(profile, async (tab) => {
    await tab.visit("/");
    await tab.type("[name=email]", `${name}@example.com`);
    await tab.type("[type=password]", password);
    await tab.click("Sign in");
    await tab.waitFor(name);
    await work(tab);
    await tab.click("Sambamba");
    await tab.click("Your account");
    await tab.click("Sign out");
    await tab.waitFor("Sign in");
  });
  return profile;
}

// How each kind of private writing is reached, and the button that sends it.
const kinds = [
  { writer: "student", path: (pair) => `/private/${pair.chaperone.id}`, button: "Send" },
  { writer: "chaperone", path: (pair) => `/private/${pair.student.id}`, button: "Send" },
  { writer: "chaperone", path: (pair) => `/conversations/${pair.id}/concerns`, button: "Raise the concern" },
  { writer: "chaperone", hasConcern: true, path: (pair) => `/concerns/${pair.id}/1`, button: "Add the note" },
  { writer: "coordinator", hasConcern: true, path: (pair) => `/concerns/${pair.id}/1`, opener: "Close this concern", button: "Close the concern" },
];

const words = "He asked me to meet him alone";

// Everyone's name is their role and then `suffix`.
async function newPair(office, suffix, hasConcern) {
  const pair = {};
  for (const role of ["student", "mentor", "chaperone", "coordinator"]) pair[role] = await invited(office, role + suffix, role);
  pair.id = await call(office, "pairs/add", { student_id: pair.student.id, mentor_id: pair.mentor.id, chaperone_id: pair.chaperone.id });
  if (hasConcern) await call(pair.chaperone, "concerns/raise", { id: pair.id, text: "Please look", attached: [], with_hold: false });
  return pair;
}

async function write(tab, kind, pair, isSent) {
  await tab.visit(kind.path(pair));

  // A press may be dropped if it comes before the page's script.
  while (kind.opener && !(await tab.evaluate(`!!document.querySelector("textarea")`))) await tab.click(kind.opener).then(() => sleep(500));
  await tab.type("textarea", words);
  await untilSaved();
  if (!isSent) return;

  // Once it's sent it comes back from the server, in a reply and in a whole page, and neither may be cached.
  await tab.click(kind.button);
  await tab.waitFor(words, ".text");
  await tab.send("Page.reload");
  await untilSaved();
}

await withServer({}, async (office) => {
  // The search does find a draft to the mentor, which may be kept.
  const ordinary = { path: (pair) => `/conversations/${pair.id}` };
  const control = await newPair(office, "-control");
  assert.notDeepEqual(filesWith(await visit("student-control", (tab) => write(tab, ordinary, control)), words), []);

  const leaks = [];
  const pairs = [];
  for (const [i, kind] of kinds.entries()) pairs.push(await newPair(office, i, kind.hasConcern));
  for (const isSent of [false, true]) {
    await Promise.all(kinds.map(async (kind, i) => {
      const profile = await visit(kind.writer + i, (tab) => write(tab, kind, pairs[i], isSent));
      if (filesWith(profile, words).length > 0) leaks.push(`${kind.writer}, ${kind.button}, ${isSent ? "sent" : "unsent"}`);
    }));
  }
  assert.deepEqual(leaks.sort(), []);
});
