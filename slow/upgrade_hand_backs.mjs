import assert from "node:assert/strict";
import { invite, play, start, stop } from "../test/server.mjs";

await play(async mo => {
  const due = new Date(Date.now() + 3_600_000);
  const exchange_id = await mo("exchanges/start", { setup: { title: "Spring", guidelines: "", topics: ["Ghosts"], opens_at: due } });
  const offer = { willing: ["Ghosts"] }, request = { topic: "Ghosts", wishes: "" };
  for (const name of ["Ann", "Eve", "Flo"]) {
    const reader = await invite(mo, name, name.toLowerCase());
    await reader("entries/save", { exchange_id, change: { was: {}, now: { ...offer, request } } });
  }

  for (const { slot } of (await mo("desk/survey", { exchange_id })).cases) await mo("desk/call_for", { exchange_id, seen: slot, due });
  const di = await invite(mo, "Di", "di");
  await di("entries/save", { exchange_id, change: { was: {}, now: offer } });
  const [third, ...others] = await di("volunteers/open_calls", { exchange_id });
  for (const { id } of others) {
    await di("volunteers/take_call", { id });
    await di("writing/hand_back", { id: (await di("writing/mine"))[0].id });
  }

  await di("writing/offer_again", { id: (await di("writing/mine"))[0].id });
  const before = await mo("desk/survey", { exchange_id });

  await stop();
  await start(process.argv[2]);
  assert.deepEqual(await mo("desk/survey", { exchange_id }), before);
  assert.deepEqual(await di("volunteers/open_calls", { exchange_id }), [{ ...third, obstacles: ["hand_backs"] }]);
  await assert.rejects(di("volunteers/take_call", { id: third.id }), /Your hand-backs are in the way/);
});
