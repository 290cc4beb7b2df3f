#!/usr/bin/env node
// One student's account sends the longest messages as fast as it can, to a server with little
// memory. She and everyone else have to be able to go on, even with the largest concern about it.
// A scene can't show this, since it has no memory limit.
import assert from "node:assert/strict";
import { call, invited, post, withServer } from "./lib/server.mjs";

// Eight callers send until each is refused, or they've sent more than the server could hold.
async function flood(who, path, body) {
  const text = "🌍".repeat(2_000);
  await Promise.all(Array.from({ length: 8 }, async () => {
    for (let sent = 0; sent < 2_500; sent++) {
      const reply = await post(who, path, { ...body, text });
      await reply.text();
      if (!reply.ok) return;
    }
  }));
}

// Makes one call more often than an account has keys for.
async function repeat(who, path, body) {
  await Promise.all(Array.from({ length: 32 }, async () => {
    for (let sent = 0; sent < 3_200; sent++) await (await post(who, path, body)).text();
  }));
}

await withServer({ STET_MEMORY: "128M" }, async (office) => {
  const asha = await invited(office, "asha", "student");
  const neema = await invited(office, "neema", "student");
  const mary = await invited(office, "mary", "mentor");
  const grace = await invited(office, "grace", "chaperone");
  const pair = (student) => call(office, "pairs/add", { student_id: student.id, mentor_id: mary.id, chaperone_id: grace.id });
  const [flooded, quiet] = [await pair(asha), await pair(neema)];

  await repeat(asha, "conversations/mark_read", { id: flooded, through: 1 });
  await call(asha, "private_messages/send", { other_id: grace.id, text: "Please help" });
  await repeat(asha, "private_messages/mark_read", { other_id: grace.id, through: 1 });
  await call(asha, "conversations/send", { id: flooded, text: "Habari?" });

  await flood(asha, "conversations/send", { id: flooded });
  await flood(asha, "private_messages/send", { other_id: grace.id });

  const again = await post(asha, "private_messages/send", { other_id: grace.id, text: "Please help" });
  assert.match((await again.json()).code, /^wait-seconds-([1-5]?\d|60)$/, "she's slowed, and not stopped");

  await call(neema, "private_messages/send", { other_id: grace.id, text: "Please help" });
  await call(neema, "conversations/send", { id: quiet, text: "Habari?" });
  for (const who of [asha, mary, grace]) {
    await call(who, "inbox/list");
    await call(who, "private_messages/list");
    await call(who, "conversations/open", { id: flooded, start: null });
  }

  // The largest concern has 100 of the longest notes, and all 2,000 of her messages attached.
  const note = (i) => ({ id: flooded, text: "🌍".repeat(2_000), attached: Array.from({ length: 20 }, (_, j) => i * 20 + j + 1) });
  const concern = { id: flooded, number: await call(grace, "concerns/raise", { ...note(0), with_hold: false }) };
  for (let i = 1; i < 100; i++) await call(grace, "concerns/add_note", { ...concern, ...note(i) });
  await call(grace, "concerns/turn_on_hold", concern);
  assert.deepEqual(await call(mary, "inbox/list"), []);
  const { notes, deciding } = await call(office, "concerns/open", concern);
  const quotes = await Promise.all(notes.map(({ position }) => call(office, "concerns/attached", { ...concern, position })));
  assert.equal(quotes.flat().length, 2_000);
  await call(office, "concerns/close", { seen: deciding.basis, outcome: "🌍".repeat(2_000) });
  assert.equal((await call(mary, "inbox/list")).length, 2);

  // The chaperone reviews the whole flood, and the other conversation shows when she finished.
  const opened = (who, id) => call(who, "conversations/open", { id, start: null });
  let page;
  while ((page = await opened(grace, flooded)).progress.unreviewed > 0) {
    await call(grace, "reviews/mark", { id: flooded, receipts: page.entries.flatMap(({ receipt }) => receipt ?? []) });
  }
  assert.equal((await opened(mary, quiet)).chaperone_active_at, page.progress.last_review.at);

  await call(office, "people/set_disabled", { id: asha.id, is_disabled: true });
});
