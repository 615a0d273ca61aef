import assert from "node:assert/strict";
import { spawn } from "node:child_process";
import { once } from "node:events";
import { mkdtempSync, rmSync } from "node:fs";
import { createServer } from "node:net";
import { tmpdir } from "node:os";
import { setTimeout as sleep } from "node:timers/promises";

const folder = mkdtempSync(`${tmpdir()}/stories-`);
const port = await freePort();
const origin = `http://127.0.0.1:${port}`;
const password = "a-long-test-password";
let server, log = "";

async function freePort() {
  const probe = createServer().listen(0, "127.0.0.1");
  await once(probe, "listening");
  const { port } = probe.address();
  await once(probe.close(), "close");
  return port;
}

async function until(attempt) {
  for (let tries = 0; tries < 300; tries++) {
    const result = await attempt();
    if (result) return result;
    await sleep(100);
  }
  throw new Error(`Gave up waiting. The server logged:\n${log}`);
}

async function start() {
  const env = { PORT: port, DATA: `${folder}/data`, SMTP: "log", ADMIN_EMAIL: "mo@example.com", ADMIN_PASSWORD: password };
  server = spawn(process.env.PROGRAM, { env, timeout: 120_000 });
  for (const stream of [server.stdout, server.stderr]) stream.on("data", text => log += text);
  await until(() => fetch(`${origin}/healthz`).then(reply => reply.ok, () => false));
}

async function stop() {
  if (server.kill("SIGKILL")) await once(server, "exit");
}

// Returns a function that calls the server as one person, and keeps their cookie.
function client() {
  let cookie = "";
  return async (name, args = {}) => {
    const headers = { "content-type": "application/json", "idempotency-key": crypto.randomUUID(), origin, cookie };
    const reply = await fetch(`${origin}/_calls/${name}`, { method: "POST", headers, body: JSON.stringify(args) });
    const text = await reply.text();
    assert(reply.ok, `${name}: ${reply.status} ${text}`);
    cookie = reply.headers.getSetCookie().map(line => line.split(";")[0]).join("; ") || cookie;
    return text && JSON.parse(text);
  };
}

try {
  await start();
  const mo = client(), ann = client();
  await mo("account/sign_in", { email: "mo@example.com", password });
  const joining = { name: "Ann", email: "ann@example.com", password };
  await ann("account/join", joining);
  const [, code] = await until(() => log.match(/^mail: +(\w{4}-\w{4}-\w{4})$/m));
  await ann("account/join", { ...joining, code });

  const setup = { title: "Epics", guidelines: "", topics: ["Ghosts"], opens_at: new Date(Date.now() + 3_600_000) };
  const exchange_id = await mo("exchanges/start", { setup });
  const offer = { willing: ["Ghosts"] }, request = { topic: "Ghosts", wishes: "" };
  await mo("entries/save", { exchange_id, change: { was: {}, now: offer } });
  await ann("entries/save", { exchange_id, change: { was: {}, now: { ...offer, request } } });
  const [{ slot, shortlist }] = (await mo("desk/survey", { exchange_id })).cases;
  await mo("desk/assign", { exchange_id, seen: slot, writer_id: shortlist[0].id, due: setup.opens_at });

  // Each of these characters takes four bytes, and a revision sends both versions.
  const [first, second] = ["👻", "🎃"].map(letter => ({ title: "Epic", body: letter.repeat(150_000) }));
  const [{ id }] = await mo("writing/mine");
  await mo("writing/deliver", { id, change: { was: null, now: first } });
  await mo("writing/deliver", { id, change: { was: first, now: second } });
  const tooLong = { ...second, body: `${second.body}!` };
  await assert.rejects(mo("writing/deliver", { id, change: { was: second, now: tooLong } }), /150,000 characters/);

  await stop();
  await start();
  assert((await mo("writing/manuscript", { id })).body === second.body, "The story didn't come back whole.");
} finally {
  await stop();
  rmSync(folder, { recursive: true });
}
