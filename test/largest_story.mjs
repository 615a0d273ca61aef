import assert from "node:assert/strict";
import { setTimeout as sleep } from "node:timers/promises";
import { client, logged, password, play, start, stop } from "./server.mjs";

await play(async mo => {
  const ann = client();
  const joining = { name: "Ann", email: "ann@example.com", password };
  await ann("account/join", joining);
  const [, code] = await logged(/^mail: +(\w{4}-\w{4}-\w{4})$/m);
  await ann("account/join", { ...joining, code });

  const setup = { title: "Epics", guidelines: "", topics: ["Ghosts"], opens_at: new Date(Date.now() + 3_600_000) };
  const exchange_id = await mo("exchanges/start", { setup });
  const offer = { willing: ["Ghosts"] }, request = { topic: "Ghosts", wishes: "" };
  await mo("entries/save", { exchange_id, change: { was: {}, now: offer } });
  await ann("entries/save", { exchange_id, change: { was: {}, now: { ...offer, request } } });
  const [{ slot, shortlist }] = (await mo("desk/survey", { exchange_id })).cases;
  await mo("desk/assign", { exchange_id, seen: slot, writer_id: shortlist[0].id, due: setup.opens_at });

  // Each of these characters takes four bytes, and a revision sends both versions.
  const [first, second] = ["👻", "🎃"].map(letter => ({ title: "Epic", body: letter.repeat(150_000) }));
  const [{ id }] = await mo("writing/mine");
  await mo("writing/deliver", { id, change: { was: null, now: first } });
  await mo("writing/deliver", { id, change: { was: first, now: second } });
  const tooLong = { ...second, body: `${second.body}!` };
  await assert.rejects(mo("writing/deliver", { id, change: { was: second, now: tooLong } }), /150,000 characters/);

  await stop();
  await start();
  assert((await mo("writing/manuscript", { id })).body === second.body, "The story didn't come back whole.");

  const { setup: { topics, ...was } } = await mo("exchanges/one", { id: exchange_id });
  await mo("exchanges/update", { id: exchange_id, change: { was, now: { ...was, opens_at: new Date(Date.now() + 5_000) } } });
  await sleep(5_100);
  const { writer, ...seen } = await ann("gifts/open", { exchange_id });
  await ann("gifts/send_back", { exchange_id, seen });

  await stop();
  await start();
  await assert.rejects(ann("gifts/open", { exchange_id }), /You sent your story back/);
  assert((await mo("writing/manuscript", { id })).body === second.body, "The returned story wasn't kept whole.");
});
