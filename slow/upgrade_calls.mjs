import assert from "node:assert/strict";
import { setTimeout as sleep } from "node:timers/promises";
import { invite, play, start, stop } from "../test/server.mjs";

await play(async mo => {
  const ann = await invite(mo, "Ann", "ann"), namesake = await invite(mo, "Ann", "ann2"), bo = await invite(mo, "Bo", "bo");
  const setup = { title: "Spring", guidelines: "", topics: ["Ghosts"], opens_at: new Date(Date.now() + 3_600_000) };
  const exchange_id = await mo("exchanges/start", { setup });
  for (const name of ["Max", "Demoted", "Disabled"]) {
    await (await invite(mo, name, name.toLowerCase(), "moderator"))("exchanges/join_desk", { id: exchange_id });
  }

  const ids = Object.fromEntries((await mo("people/list")).map(it => [it.name, it.id]));
  await mo("people/set_role", { id: ids.Demoted, role: "member" });
  await mo("people/set_disabled", { id: ids.Disabled, is_disabled: true });
  const offer = { willing: ["Ghosts"] }, request = { topic: "Ghosts", wishes: "A kind one." };
  await ann("entries/save", { exchange_id, change: { was: {}, now: { ...offer, request } } });
  for (const member of [namesake, bo]) await member("entries/save", { exchange_id, change: { was: {}, now: offer } });
  const [{ slot }] = (await mo("desk/survey", { exchange_id })).cases;
  await mo("desk/assign", { exchange_id, seen: slot, writer_id: ids.Bo, due: new Date(Date.now() + 1_000) });
  await sleep(1_100);
  const before = await mo("desk/survey", { exchange_id });

  await stop();
  await start(process.argv[2]);
  const after = await mo("desk/survey", { exchange_id });
  assert.deepEqual([after.cases, after.writers], [before.cases.map(it => ({ ...it, topic_name: "Ghosts" })), before.writers]);
  assert.equal(after.cases[0].recipient, "Ann (ann@example.com)");
  assert.deepEqual((await ann("exchanges/one", { id: exchange_id })).moderators, ["Admin", "Max"]);

  await mo("desk/call_for_all", { exchange_id, seen: after.uncalled, due: setup.opens_at });
  const [call] = await namesake("volunteers/open_calls", { exchange_id });
  await namesake("volunteers/take_call", { id: call.id });
  await stop();
  await start(process.argv[2]);
  assert.equal((await mo("desk/survey", { exchange_id })).cases[0].writer, "Ann (ann2@example.com)");
});
