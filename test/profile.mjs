#!/usr/bin/env node
// Private words must not be left in the browser's files, where the next person at a shared computer
// could read them. A scene can't show this, since it only sees what the page itself stores.
import assert from "node:assert/strict";
import { readdirSync, readFileSync, writeFileSync } from "node:fs";
import { join, resolve } from "node:path";
import { setTimeout as sleep } from "node:timers/promises";
import { chromium, withBrowser } from "./lib/chromium.mjs";
import { call, invited, password, withServer } from "./lib/server.mjs";

if (!chromium) {
  writeFileSync(process.env.SKIP_FILE, "Chromium wasn't found.");
  process.exit(0);
}

// Chromium saves what's in a page's fields a few seconds after they change.
const untilSaved = () => sleep(6_000);

function filesWith(profile, words) {
  const files = readdirSync(profile, { recursive: true, withFileTypes: true }).filter((it) => it.isFile());
  return files.map((it) => join(it.parentPath, it.name)).filter((path) => {
    const bytes = readFileSync(path);
    return ["utf8", "utf16le"].some((encoding) => bytes.includes(words, 0, encoding));
  });
}

// Someone signs in, does `work`, goes back to the list, signs out and closes the browser.
async function visit(name, work) {
  const profile = resolve(`profile-${name}`);
  await withBrowser(profile, async (tab) => {
    await tab.visit("/");
    await tab.type("[name=email]", `${name}@example.com`);
    await tab.type("[type=password]", password);
    await tab.click("Sign in");
    await tab.waitFor(name);
    await work(tab);
    await tab.click("Sambamba");
    await tab.click("Your account");
    await tab.click("Sign out");
    await tab.waitFor("Sign in");
  });
  return profile;
}

await withServer({}, async (office) => {
  const asha = await invited(office, "asha", "student");
  const mary = await invited(office, "mary", "mentor");
  const grace = await invited(office, "grace", "chaperone");
  await call(office, "pairs/add", { student_id: asha.id, mentor_id: mary.id, chaperone_id: grace.id });

  const words = "He asked me to meet him alone";
  const profile = await visit("asha", async (tab) => {
    await tab.click("Only the two of you");
    await tab.type("textarea", words);
    await untilSaved();
  });
  assert.deepEqual(filesWith(profile, words), []);
});
