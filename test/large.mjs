#!/usr/bin/env node
// Gives the built server one member with a very large herd, and checks that the others' matches
// still load, and that no search of it takes long.
import assert from "node:assert/strict";
import { spawn } from "node:child_process";
import { randomUUID } from "node:crypto";
import { setTimeout as sleep } from "node:timers/promises";

const server = spawn(process.env.PROGRAM, {
  env: { ...process.env, DATA: "data", SMTP: "log" },
  timeout: 300_000,
});
process.on("exit", () => server.kill());

let log = "";
for (const stream of [server.stdout, server.stderr]) stream.on("data", (text) => (log += text));

async function logged(pattern) {
  while (!pattern.test(log)) {
    assert(server.exitCode === null && server.signalCode === null, `the server stopped: ${log}`);
    await sleep(20);
  }

  return log.match(pattern);
}

// Returns a function that calls an export as that rancher.
async function rancher(name) {
  let cookie = "";
  async function call(path, args = {}) {
    const reply = await fetch(`${process.env.URL}/_calls/${path}`, {
      method: "POST",
      headers: { "content-type": "application/json", "idempotency-key": randomUUID(), cookie },
      body: JSON.stringify(args),
    });
    const body = await reply.text();
    assert(reply.ok, `${path} got ${reply.status}: ${body}`);
    cookie ||= reply.headers.getSetCookie().map((it) => it.split(";")[0]).join("; ");
    return JSON.parse(body);
  }

  const joining = { name, email: `${name}@example.com`, password: "a-password" };
  await call("account/join", { ...joining, code: null });
  const [, code] = await logged(new RegExp(`to "${joining.email}".*\n.*mail: +(\\S+)\n`));
  await call("account/join", { ...joining, code });
  await call("ranches/set_up", { details: { name, place: "Ely, Nevada" } });
  return call;
}

// Records and offers a sire whose father is unknown, and returns his id.
async function offer(member, number) {
  const bull = { name: `Bull ${number}`, number: `${number}`, breed: "Angus", born: 2020 };
  const id = await member("bulls/record", {
    new: { ...bull, father: "unknown", is_on_ranch: true, first_year: 2022 },
  });
  await member("offers/set_offered", { id, is_offered: true });
  return id;
}

await logged(/^ready/m);
const [ann, eve] = [await rancher("ann"), await rancher("eve")];
const herd_size = 1_500;
const bull_id = await offer(ann, 0);
for (let first = 1; first <= herd_size; first += 50) {
  await Promise.all(Array.from({ length: 50 }, (_, i) => offer(eve, first + i)));
}

const matches = await ann("matches/find", { bull_id });
assert.equal(matches.suggested.length, herd_size);

// Each of these nearly fills a request.
const long_texts = {
  "many words": "b ".repeat(900_000),
  "many different words": Array.from({ length: 250_000 }, (_, i) => i).join(" "),
  "one word": "é".repeat(900_000),
  "blanks": " ".repeat(1_800_000),
  "many filters": Array.from({ length: 100_000 }, (_, i) => `standing:${i}`).join(","),
};

// Every argument of a query that's text and not an id.
const searches = {
  "suggest": (text) => ann("herd_book/suggest", { typed: text }),
  "search": (text) => ann("herd_book/list", { query: { search: text } }),
  "filter": (text) => ann("herd_book/list", { query: { filter: text } }),
  "sort": (text) => ann("herd_book/list", { query: { sort: text } }),
};

// They take hundredths of a second, so the limit leaves room for a slow machine.
const slow = [];
for (const [name, search] of Object.entries(searches)) {
  for (const [shape, text] of Object.entries(long_texts)) {
    const is_quick = await Promise.race([search(text).then(() => true), sleep(2_000, false)]);
    if (!is_quick) slow.push(`${name} with ${shape}`);
  }
}

assert(slow.length === 0, `these took over 2 s: ${slow.join(", ")}`);
process.exit(0);
