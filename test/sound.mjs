#!/usr/bin/env node
// Page tests have no ears, so this opens the built site in Chromium and listens to what it plays.
// What it listens for is in in_page/checks.js.
import { spawn } from "node:child_process";
import { once } from "node:events";
import { existsSync, mkdtempSync, readFileSync, rmSync, writeFileSync } from "node:fs";
import { createServer } from "node:http";
import { tmpdir } from "node:os";
import { delimiter, extname, join } from "node:path";

const inPage = (name) => readFileSync(new URL(`in_page/${name}`, import.meta.url), "utf8");

async function serve(folder) {
  const types = { ".html": "text/html", ".js": "text/javascript", ".css": "text/css" };
  const server = createServer((request, response) => {
    const file = join(folder, request.url === "/" ? "index.html" : request.url);
    if (!existsSync(file)) return response.writeHead(404).end();
    response.writeHead(200, { "content-type": types[extname(file)] ?? "" }).end(readFileSync(file));
  });
  await once(server.listen(0, "127.0.0.1").unref(), "listening");
  return `http://127.0.0.1:${server.address().port}/`;
}

// Returns a function that sends one DevTools command, and waits for its result.
function talkTo(browser) {
  const waiting = [];
  let unread = "";
  browser.stdio[4].on("data", (chunk) => {
    const messages = (unread + chunk).split("\0");
    unread = messages.pop();
    for (const reply of messages.map((text) => JSON.parse(text))) waiting[reply.id]?.(reply);
  });
  return async (method, params, sessionId) => {
    browser.stdio[3].write(JSON.stringify({ id: waiting.length, method, params, sessionId }) + "\0");
    const reply = await new Promise((resolve) => waiting.push(resolve));
    if (reply.error) throw new Error(reply.error.message);
    return reply.result;
  };
}

// Visits the page with nothing saved, loads the checks, and gives the value of some JavaScript.
async function onFirstVisit(send, sessionId, url, code) {
  await send("Page.navigate", { url: "about:blank" }, sessionId);
  const saved = { origin: new URL(url).origin, storageTypes: "local_storage" };
  await send("Storage.clearDataForOrigin", saved, sessionId);
  await send("Page.navigate", { url }, sessionId);
  const expression = inPage("senses.js") + inPage("checks.js") + code;
  const call = { expression, awaitPromise: true, returnByValue: true, userGesture: true };
  const { result, exceptionDetails } = await send("Runtime.evaluate", call, sessionId);
  if (exceptionDetails) throw new Error(exceptionDetails.exception.description);
  return result.value;
}

const onPath = process.env.PATH.split(delimiter).map((folder) => join(folder, "chromium"));
const chromium = process.env.CHROME_PATH ?? onPath.find(existsSync);
if (!chromium) {
  writeFileSync(process.env.SKIP_FILE, "Chromium wasn't found.");
  process.exit(0);
}

const profile = mkdtempSync(join(tmpdir(), "night-dial-"));
const flags = ["--headless", "--no-sandbox", "--remote-debugging-pipe", `--user-data-dir=${profile}`];
const stdio = ["ignore", "ignore", "ignore", "pipe", "pipe"];
const browser = spawn(chromium, flags, { stdio, timeout: 480_000 });
try {
  const send = talkTo(browser);
  const { targetId } = await send("Target.createTarget", { url: "about:blank" });
  const { sessionId } = await send("Target.attachToTarget", { targetId, flatten: true });
  const url = await serve(process.env.SITE);
  for (const name of await onFirstVisit(send, sessionId, url, "Object.keys(checks)")) {
    await onFirstVisit(send, sessionId, url, `run(${JSON.stringify(name)})`);
    console.log(`The loudspeaker ${name}.`);
  }
} finally {
  browser.kill();
  await once(browser, "exit");
  rmSync(profile, { recursive: true, force: true, maxRetries: 10 });
}
