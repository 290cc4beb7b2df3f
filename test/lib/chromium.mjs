// Drives Chromium with an ordinary profile, which keeps files as a person's does.
import assert from "node:assert/strict";
import { spawn, spawnSync } from "node:child_process";
import { once } from "node:events";
import { eventually } from "./server.mjs";

export const chromium = [process.env.CHROME_PATH, process.env.CHROME, "chromium", "chromium-browser", "google-chrome"]
  .find((program) => program && spawnSync(program, ["--version"]).status === 0);

// Opens the site for as long as `work` takes, and then quits the browser as its menu would.
export async function withBrowser(profile, work) {
  const flags = ["--headless", "--remote-debugging-pipe", "--no-first-run", "--disable-background-networking", "--window-size=1280,900"];
  if (process.getuid?.() === 0) flags.push("--no-sandbox"); // Chromium won't start as root without this.
  const stdio = ["ignore", "ignore", "ignore", "pipe", "pipe"];
  const browser = spawn(chromium, [...flags, `--user-data-dir=${profile}`, "about:blank"], { stdio, timeout: 240_000 });
  const exited = once(browser, "exit");
  const send = protocol(browser);
  try {
    const isPage = (target) => target.type === "page";
    const { targetId } = await eventually("a tab", async () => (await send("Target.getTargets")).targetInfos.find(isPage));
    const { sessionId } = await send("Target.attachToTarget", { targetId, flatten: true });
    await work(tabOf((method, params) => send(method, params, sessionId)));
  } finally {
    send("Browser.close").catch(() => {});
    await exited;
  }
}

// The DevTools protocol, in which each message ends with a zero byte.
function protocol(browser) {
  const waiting = new Map();
  let [lastId, unfinished] = [0, ""];
  browser.stdio[4].setEncoding("utf8").on("data", (text) => {
    const messages = (unfinished + text).split("\0");
    unfinished = messages.pop();
    for (const reply of messages.map((message) => JSON.parse(message))) waiting.get(reply.id)?.(reply);
  });

  return async (method, params = {}, sessionId) => {
    const id = ++lastId;
    browser.stdio[3].write(`${JSON.stringify({ id, method, params, sessionId })}\0`);
    const reply = await new Promise((resolve) => waiting.set(id, resolve));
    assert.ok(!reply.error, `${method}: ${reply.error?.message}`);
    return reply.result;
  };
}

function tabOf(send) {
  // A page that's loading has no answer yet.
  const evaluate = (expression) =>
    send("Runtime.evaluate", { expression, returnByValue: true, userGesture: true }).then(({ result }) => result.value, () => null);

  // Calls a method of the first control that matches and has those words, once there is one.
  const use = (method, selector, words = "") => eventually(`${selector} ${words}`, () => evaluate(`{
    const control = [...document.querySelectorAll(${JSON.stringify(selector)})]
      .find((it) => (it.ariaLabel ?? it.textContent).includes(${JSON.stringify(words)}));
    document.readyState === "complete" && control && (control.${method}(), true)
  }`));

  return {
    send,
    evaluate,
    visit: (path) => send("Page.navigate", { url: process.env.URL + path }),
    click: (words) => use("click", "a, button, [role=menuitem]", words),
    type: (selector, text) => use("focus", selector).then(() => send("Input.insertText", { text })),
    waitFor: (words, selector = "body") => use("toString", selector, words),
  };
}
