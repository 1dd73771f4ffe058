#!/usr/bin/env node
// Plays the built site on Russian, French, Greek and Hebrew keyboards. A page test's tab only has a
// US one, so this sends the keys to Chromium itself.
import assert from "node:assert/strict";
import { spawn } from "node:child_process";
import { once } from "node:events";
import fs from "node:fs";
import http from "node:http";
import os from "node:os";
import path from "node:path";
import { setTimeout as sleep } from "node:timers/promises";

const { SITE, CHROME, CHROME_PATH } = process.env;
const types = { ".html": "text/html", ".js": "text/javascript", ".css": "text/css" };

const server = http.createServer((request, response) => {
  const file = path.join(SITE, request.url === "/" ? "index.html" : request.url);
  if (!fs.existsSync(file)) return response.writeHead(404).end();
  response.setHeader("content-type", types[path.extname(file)] ?? "application/octet-stream");
  response.end(fs.readFileSync(file));
});
await once(server.listen(0, "127.0.0.1"), "listening");

// Chromium won't start as root with its own sandbox.
const profile = fs.mkdtempSync(path.join(os.tmpdir(), "keyboards-"));
const flags = ["--headless", "--remote-debugging-pipe", `--user-data-dir=${profile}`];
if (process.getuid() === 0) flags.push("--no-sandbox");
const chromium = spawn(CHROME ?? CHROME_PATH ?? "chromium", flags, {
  stdio: ["ignore", "ignore", "ignore", "pipe", "pipe"],
  timeout: 120_000,
});
const closed = once(chromium, "exit");

// Its protocol is JSON, with a zero byte after each message.
const waiting = [];
let unread = "";
chromium.stdio[4].setEncoding("utf8").on("data", (text) => {
  const messages = (unread + text).split("\0");
  unread = messages.pop();
  for (const { id, result } of messages.map((message) => JSON.parse(message))) waiting[id]?.(result);
});

function send(method, params, sessionId) {
  const answer = new Promise((resolve) => {
    const id = waiting.push(resolve) - 1;
    chromium.stdio[3].write(JSON.stringify({ id, method, params, sessionId }) + "\0");
  });
  return Promise.race([answer, closed.then(() => assert.fail("Chromium stopped"))]);
}

try {
  const { targetId } = await send("Target.createTarget", { url: "about:blank" });
  const { sessionId } = await send("Target.attachToTarget", { targetId, flatten: true });
  const tell = (method, params) => send(method, params, sessionId);

  async function expectGame(count, place, load) {
    const expected = [count, `The crab is at ${place}.`, load, ""].join(" | ");
    const expression = `[".tally dd", "#scene", ".pan.load b", ".notice"]
      .map((selector) => document.querySelector(selector))
      .map((element) => element?.ariaLabel ?? element?.textContent).join(" | ")`;
    let shown;
    for (let tries = 0; tries < 200 && shown !== expected; tries++) {
      await sleep(100);
      shown = (await tell("Runtime.evaluate", { expression }))?.result.value;
    }
    assert.equal(shown, expected);
  }

  async function strike(code, key, modifiers = 0) {
    for (const type of ["keyDown", "keyUp"]) {
      await tell("Input.dispatchKeyEvent", { type, code, key, modifiers });
    }
  }

  await tell("Page.enable");
  await tell("Page.addScriptToEvaluateOnNewDocument", {
    source: `localStorage["sideways.level"] = '"Two Crates"'`,
  });
  await tell("Page.navigate", { url: `http://127.0.0.1:${server.address().port}/` });
  await expectGame(0, "column 1, row 3, facing up", "–");

  const ctrl = 2;
  const hooked = [2, "column 4, row 3, facing up", "4 lb"];
  const swung = [3, "column 5, row 2, facing left", "4 lb"];
  await strike("ArrowRight", "ArrowRight");
  await strike("ArrowRight", "ArrowRight");
  for (const [stroke, game] of [
    [["Digit1", "&"], hooked],
    [["KeyQ", "й"], swung],
    [["KeyZ", "я"], hooked],
    [["KeyQ", "a"], hooked],
    [["KeyA", "q"], swung],
    [["KeyZ", "я", ctrl], hooked],
  ]) {
    await strike(...stroke);
    await expectGame(...game);
  }

  await tell("Page.addScriptToEvaluateOnNewDocument", { source: "localStorage.clear()" });
  await tell("Page.reload");
  await expectGame(0, "column 1, row 3, facing up", "–");
  for (let count = 0; count < 3; count++) await strike("ArrowRight", "ArrowRight");
  for (const punctuation of [";", "/"]) {
    await expectGame(1, "column 5, row 3, facing up", "5 lb");
    await strike("KeyQ", punctuation);
    await expectGame(2, "column 6, row 2, facing left", "5 lb");
    await strike("KeyZ", "z");
  }
} finally {
  chromium.kill();
  await closed;
  server.close();
  fs.rmSync(profile, { recursive: true, force: true, maxRetries: 10 });
}
