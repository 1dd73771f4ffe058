// Serves the built site on the loopback address, and drives one tab of Chromium, for the scripts.
import assert from "node:assert/strict";
import { spawn } from "node:child_process";
import { once } from "node:events";
import fs from "node:fs";
import http from "node:http";
import os from "node:os";
import path from "node:path";

const { SITE, CHROME, CHROME_PATH } = process.env;
const types = { ".html": "text/html", ".js": "text/javascript", ".css": "text/css" };

const server = http.createServer((request, response) => {
  const file = path.join(SITE, request.url === "/" ? "index.html" : request.url);
  if (!fs.existsSync(file)) return response.writeHead(404).end();
  response.setHeader("content-type", types[path.extname(file)] ?? "application/octet-stream");
  response.end(fs.readFileSync(file));
});
await once(server.listen(0, "127.0.0.1"), "listening");

// Returns a way to send it commands, and a way to stop it.
function startChromium(extraFlags) {
  // Chromium won't start as root with its own sandbox.
  const profile = fs.mkdtempSync(path.join(os.tmpdir(), "sideways-"));
  const flags = ["--headless", "--remote-debugging-pipe", `--user-data-dir=${profile}`];
  if (process.getuid() === 0) flags.push("--no-sandbox");
  const chromium = spawn(CHROME ?? CHROME_PATH ?? "chromium", [...flags, ...extraFlags], {
    stdio: ["ignore", "ignore", "ignore", "pipe", "pipe"],
    timeout: 300_000,
  });
  const closed = once(chromium, "exit");

  // Its protocol is JSON, with a zero byte after each message.
  const waiting = [];
  let unread = "";
  chromium.stdio[4].setEncoding("utf8").on("data", (text) => {
    const messages = (unread + text).split("\0");
    unread = messages.pop();
    for (const { id, result } of messages.map((message) => JSON.parse(message))) waiting[id]?.(result);
  });

  function send(method, params, sessionId) {
    const answer = new Promise((resolve) => {
      const id = waiting.push(resolve) - 1;
      chromium.stdio[3].write(JSON.stringify({ id, method, params, sessionId }) + "\0");
    });
    return Promise.race([answer, closed.then(() => assert.fail("Chromium stopped"))]);
  }

  async function stop() {
    chromium.kill();
    await closed;

    // Its helpers may still be writing. Unlike rmSync, this empties the folder again at each retry.
    await fs.promises.rm(profile, { recursive: true, force: true, maxRetries: 10 });
  }

  return { send, stop };
}

// `steps` is given a way to send commands to the tab, and the site's address.
export async function withTab(steps, extraFlags = []) {
  const { send, stop } = startChromium(extraFlags);
  try {
    const { targetId } = await send("Target.createTarget", { url: "about:blank" });
    const { sessionId } = await send("Target.attachToTarget", { targetId, flatten: true });
    const tell = (method, params) => send(method, params, sessionId);
    await steps(tell, `http://127.0.0.1:${server.address().port}/`);
  } finally {
    server.close();
    await stop();
  }
}
