import assert from "node:assert/strict";
import { invite, play } from "../test/server.mjs";

const size = 2_500;
const topics = Array.from({ length: 20 }, (_, i) => `Topic ${i}`);

// Maps the items, twenty at a time.
async function inBatches(items, work) {
  const results = [];
  for (let at = 0; at < items.length; at += 20) {
    results.push(...await Promise.all(items.slice(at, at + 20).map((item, i) => work(item, at + i))));
  }
  return results;
}

// Each gives a member's topic and ticks, and then how many of the requests can be matched.
const shapes = {
  "everyone ticks everything": [i => [topics[i % 20], topics], size],
  "each ticks two topics": [i => [topics[i % 20], [topics[i % 20], topics[(i + 1) % 20]]], size],
  "half tick nothing that's asked for": [i => [topics[1 + i % 19], i % 2 ? topics : [topics[0]]], size / 2],
  "the first requests use up the writers whom the rest need": [i => [topics[i < size / 2 ? 0 : 1], i % 2 ? topics : [topics[0]]], size],
};

await play(async mo => {
  const logins = Array.from({ length: size }, (_, i) => `member-${String(i).padStart(4, "0")}`);

  // They all have the same name, so the desk has to show every address.
  const members = await inBatches(logins, login => invite(mo, "Annabel Lee", login));
  for (const [title, [entryOf, matchable]] of Object.entries(shapes)) {
    const setup = { title, guidelines: "", topics, opens_at: new Date(Date.now() + 3_600_000) };
    const exchange_id = await mo("exchanges/start", { setup });
    await inBatches(members, (member, i) => {
      const [topic, willing] = entryOf(i), request = { topic, wishes: "w".repeat(2_000) };
      return member("entries/save", { exchange_id, change: { was: {}, now: { request, willing } } });
    });

    async function timed(name, args = {}) {
      const began = Date.now(), result = await mo(name, { exchange_id, ...args });
      console.log(`${title}: ${name} took ${Date.now() - began} ms`);
      return result;
    }

    const { cases } = await timed("desk/survey");
    assert.equal(new Set(cases.map(it => it.recipient)).size, size);
    const suggested = await timed("desk/suggestions", { recipient_id: cases[0].slot.recipient_id });
    assert.equal(suggested.length, cases[0].willing_count);
    const seen = await timed("first_round/proposal", { shuffle: 1 });
    await timed("first_round/accept", { shuffle: 1, seen, due: setup.opens_at });
    assert.equal((await timed("desk/survey")).cases.filter(it => it.standing === "writing").length, matchable);
  }
});
