// What the scripts share: the built server, on a folder of its own, and clients for it.
import assert from "node:assert/strict";
import { spawn } from "node:child_process";
import { once } from "node:events";
import { mkdtempSync, rmSync } from "node:fs";
import { createServer } from "node:net";
import { tmpdir } from "node:os";
import { setTimeout as sleep } from "node:timers/promises";

const folder = mkdtempSync(`${tmpdir()}/stories-`);
const port = await freePort();
const origin = `http://127.0.0.1:${port}`;
export const password = "a-long-test-password";
let server, log = "";

async function freePort() {
  const probe = createServer().listen(0, "127.0.0.1");
  await once(probe, "listening");
  const { port } = probe.address();
  await once(probe.close(), "close");
  return port;
}

async function until(attempt) {
  for (let tries = 0; tries < 300; tries++) {
    const result = await attempt();
    if (result) return result;
    await sleep(100);
  }
  throw new Error(`Gave up waiting. The server logged:\n${log}`);
}

export async function start(program = process.env.PROGRAM) {
  const env = { PORT: port, DATA: `${folder}/data`, SMTP: "log", ADMIN_EMAIL: "mo@example.com", ADMIN_PASSWORD: password };
  server = spawn(program, { env, timeout: 300_000 });
  for (const stream of [server.stdout, server.stderr]) stream.on("data", text => log += text);
  await until(() => fetch(`${origin}/healthz`).then(reply => reply.ok, () => false));
}

export async function stop() {
  if (server.kill("SIGKILL")) await once(server, "exit");
}

// Returns a function that calls the server as one person, and keeps their cookie.
export function client() {
  let cookie = "";
  return async (name, args = {}) => {
    const headers = { "content-type": "application/json", "idempotency-key": crypto.randomUUID(), origin, cookie };
    const reply = await fetch(`${origin}/_calls/${name}`, { method: "POST", headers, body: JSON.stringify(args) });
    const text = await reply.text();
    assert(reply.ok, `${name}: ${reply.status} ${text}`);
    cookie = reply.headers.getSetCookie().map(line => line.split(";")[0]).join("; ") || cookie;
    return text && JSON.parse(text);
  };
}

// Returns the first match in what the server has logged, which includes its mail.
export const logged = pattern => until(() => log.match(pattern));

// Returns a client for a new account, whose address begins with `login`.
export async function invite(staff, name, login, role = "member") {
  const email = `${login}@example.com`, member = client();
  await staff("people/invite", { name, email, role });
  const [, code] = await logged(new RegExp(`to "${email}"[^]*?/reset#(\\w+)"`));
  await member("reset/set_password", { code, password });
  await member("account/sign_in", { email, password });
  return member;
}

// Starts the server, and calls `scene` with a client for its admin.
export async function play(scene) {
  try {
    await start();
    const mo = client();
    await mo("account/sign_in", { email: "mo@example.com", password });
    await scene(mo);
  } finally {
    await stop();
    rmSync(folder, { recursive: true });
  }
}
