import assert from "node:assert/strict";
import { setTimeout as sleep } from "node:timers/promises";
import { invite, play } from "../test/server.mjs";

const size = 2_500, rescues = 500;
const topics = Array.from({ length: 20 }, (_, i) => `Topic ${i}`);

// Maps the items, twenty at a time.
async function inBatches(items, work) {
  const results = [];
  for (let at = 0; at < items.length; at += 20) {
    results.push(...await Promise.all(items.slice(at, at + 20).map((item, i) => work(item, at + i))));
  }
  return results;
}

// Each gives a member's topic and ticks, and then how many of the requests can be matched.
const shapes = {
  "everyone ticks everything": [i => [topics[i % 20], topics], size],
  "each ticks two topics": [i => [topics[i % 20], [topics[i % 20], topics[(i + 1) % 20]]], size],
  "half tick nothing that's asked for": [i => [topics[1 + i % 19], i % 2 ? topics : [topics[0]]], size / 2],
  "the first requests use up the writers whom the rest need": [i => [topics[i < size / 2 ? 0 : 1], i % 2 ? topics : [topics[0]]], size],
};

await play(async mo => {
  const logins = Array.from({ length: size }, (_, i) => `member-${String(i).padStart(4, "0")}`);

  // They all have the same name, so the desk has to show every address.
  const members = await inBatches(logins, login => invite(mo, "Annabel Lee", login));
  for (const [title, [entryOf, matchable]] of Object.entries(shapes)) {
    const setup = { title, guidelines: "", topics, opens_at: new Date(Date.now() + 3_600_000) };
    const exchange_id = await mo("exchanges/start", { setup });
    await inBatches(members, (member, i) => {
      const [topic, willing] = entryOf(i), request = { topic, wishes: "w".repeat(2_000) };
      return member("entries/save", { exchange_id, change: { was: {}, now: { request, willing } } });
    });

    async function timed(name, args = { exchange_id }, caller = mo) {
      const began = Date.now(), result = await caller(name, args);
      console.log(`${title}: ${name} took ${Date.now() - began} ms`);
      return result;
    }

    const { cases } = await timed("desk/survey");
    assert.equal(new Set(cases.map(it => it.recipient)).size, size);
    const suggested = await timed("desk/suggestions", { exchange_id, recipient_id: cases[0].slot.recipient_id });
    assert.equal(suggested.length, cases[0].willing_count);
    const seen = await timed("first_round/proposal", { exchange_id, shuffle: 1 });
    const due = new Date(Date.now() + 15_000);
    await timed("first_round/accept", { exchange_id, shuffle: 1, seen, due });
    assert.equal((await timed("desk/survey")).cases.filter(it => it.standing === "writing").length, matchable);

    // All but 500 of the writers deliver, and the desk calls for the rest.
    const own = await inBatches(members, async member => (await member("writing/mine")).find(it => it.exchange_id === exchange_id));
    const punctual = members.map((member, i) => [member, own[i]]).filter(([, it]) => it).slice(rescues);
    await inBatches(punctual, ([member, { id }]) => member("writing/deliver", { id, change: { was: null, now: { title: "Boo", body: "Boo!" } } }));
    await sleep(Math.max(0, due - Date.now()) + 100);
    const { uncalled } = await timed("desk/survey");
    await timed("desk/call_for_all", { exchange_id, seen: uncalled, due: setup.opens_at });
    const called = (await timed("desk/survey")).cases.filter(it => it.call);
    assert.equal(called.length, rescues);

    // The longest name, and then as many topics as there can be.
    const [first] = (await mo("exchanges/one", { id: exchange_id })).topics, name = "é".repeat(40);
    await timed("exchanges/rename_topic", { id: exchange_id, seen: first, name });
    const was = { title, guidelines: "", opens_at: setup.opens_at };
    const now = { ...was, topics: { chosen: topics.map(it => ({ new: it === first.name ? it : `New ${it}` })) } };
    await timed("exchanges/update", { id: exchange_id, change: { was, now } });
    assert.equal((await mo("exchanges/one", { id: exchange_id })).topics.length, 40);
    assert((await timed("desk/survey")).cases.every(it => (it.topic_name === name) === (it.slot.topic === first.id)));

    const [volunteer] = punctual.at(-1);
    await timed("exchanges/list", {}, volunteer);
    const shown = await timed("volunteers/open_calls", { exchange_id }, volunteer);
    assert(shown.length >= rescues - 1);
    await timed("desk/withdraw_call", { exchange_id, id: shown[0].id });
    await timed("desk/call_for", { exchange_id, seen: (await mo("desk/survey", { exchange_id })).uncalled[0], due: setup.opens_at });
    const free = (await volunteer("volunteers/open_calls", { exchange_id })).find(it => !it.obstacles.length);
    await timed("volunteers/take_call", { id: free.id }, volunteer);
    const [taken] = await volunteer("writing/mine");
    await timed("writing/hand_back", { id: taken.id }, volunteer);
    await timed("volunteers/open_calls", { exchange_id }, volunteer);
    const moved = (await mo("desk/survey", { exchange_id })).cases.find(it => it.standing === "overdue");
    await timed("desk/move_deadline", { exchange_id, seen: moved.slot, due: setup.opens_at });
    await timed("people/set_disabled", { id: called[1].slot.recipient_id, is_disabled: false });
  }
});
