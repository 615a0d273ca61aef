import assert from "node:assert/strict";
import { invite, play, start, stop } from "../test/server.mjs";

await play(async mo => {
  const ann = await invite(mo, "Ann", "ann"), bo = await invite(mo, "Bo", "bo"), cy = await invite(mo, "Cy", "cy");
  const due = new Date(Date.now() + 3_600_000);
  const id = await mo("exchanges/start", { setup: { title: "Spring", guidelines: "", topics: ["Gosts", "Heists", "Romance"], opens_at: due } });
  const exchange_id = id, offer = { willing: ["Gosts"] }, request = { topic: "Gosts", wishes: "Gosts in a lighthouse" };
  await ann("entries/save", { exchange_id, change: { was: {}, now: { request, willing: ["Heists"] } } });
  for (const member of [bo, cy]) await member("entries/save", { exchange_id, change: { was: {}, now: offer } });
  const annsCase = async () => (await mo("desk/survey", { exchange_id })).cases[0];
  const { slot, shortlist } = await annsCase();
  await mo("desk/assign", { exchange_id, seen: slot, writer_id: shortlist[0].id, due });
  await bo("writing/hand_back", { id: (await bo("writing/mine"))[0].id });
  await mo("desk/call_for", { exchange_id, seen: slot, due });
  const before = await annsCase();
  assert.deepEqual(before.shortlist.map(it => it.name), ["Cy"]);

  await stop();
  await start(process.argv[2]);
  assert.deepEqual(await annsCase(), { ...before, topic_name: "Gosts" });
  await mo("exchanges/rename_topic", { id, seen: (await mo("exchanges/one", { id })).topics[0], name: "Ghosts" });

  await stop();
  await start(process.argv[2]);
  assert.deepEqual((await ann("exchanges/one", { id })).setup.topics, ["Ghosts", "Heists", "Romance"]);
  assert.deepEqual(await annsCase(), { ...before, topic_name: "Ghosts" });
  assert.deepEqual(await bo("volunteers/open_calls", { exchange_id }), []);
  await cy("volunteers/take_call", { id: (await cy("volunteers/open_calls", { exchange_id }))[0].id });
  assert.equal((await cy("writing/mine"))[0].brief.topic, "Ghosts");
});
