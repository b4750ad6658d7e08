#!/usr/bin/env node
// Page tests have no ears, so this opens the built site in Chromium and listens to what it plays.
import { spawn } from "node:child_process";
import { once } from "node:events";
import { existsSync, mkdtempSync, readFileSync, rmSync, writeFileSync } from "node:fs";
import { createServer } from "node:http";
import { tmpdir } from "node:os";
import { delimiter, extname, join } from "node:path";

// This runs in the page, and taps whatever is connected to the loudspeaker.
async function listen() {
  let ear;
  const connect = AudioNode.prototype.connect;
  AudioNode.prototype.connect = function (target) {
    ear ??= new AnalyserNode(this.context, { fftSize: 4096, smoothingTimeConstant: 0 });
    connect.call(this, ear);
    return connect.call(this, target);
  };

  const control = (label) => document.querySelector(`[aria-label="${label}"]`);

  async function until(what, isTrue) {
    const deadline = Date.now() + 15_000;
    while (!isTrue()) {
      if (Date.now() > deadline) throw new Error(`gave up waiting for ${what}`);
      await new Promise((resolve) => setTimeout(resolve, 50));
    }
  }

  function loudestHz() {
    const bins = new Float32Array(ear.frequencyBinCount);
    ear.getFloatFrequencyData(bins);
    return (bins.indexOf(Math.max(...bins)) * ear.context.sampleRate) / ear.fftSize;
  }

  // Radio Marram is on 6,012 kHz, and whistles when the needle is beside it.
  async function hearWhistle(hz) {
    control("Tuning").value = 6_012_000 - hz;
    control("Tuning").dispatchEvent(new Event("input", { bubbles: true }));
    await until(`a whistle of ${hz} Hz`, () => ear && Math.abs(loudestHz() - hz) < 10);
  }

  await until("the page", () => control("Power"));
  control("Power").click();
  await hearWhistle(1000);
  await hearWhistle(600);
  control("Power").click();
  await until("silence", () => ear.context.state === "suspended");
  control("Power").click();
  await hearWhistle(1500);
}

async function serve(folder) {
  const types = { ".html": "text/html", ".js": "text/javascript", ".css": "text/css" };
  const server = createServer((request, response) => {
    const file = join(folder, request.url === "/" ? "index.html" : request.url);
    if (!existsSync(file)) return response.writeHead(404).end();
    response.writeHead(200, { "content-type": types[extname(file)] ?? "" }).end(readFileSync(file));
  });
  await once(server.listen(0, "127.0.0.1").unref(), "listening");
  return `http://127.0.0.1:${server.address().port}/`;
}

// Returns a function that sends one DevTools command, and waits for its result.
function talkTo(browser) {
  const waiting = [];
  let unread = "";
  browser.stdio[4].on("data", (chunk) => {
    const messages = (unread + chunk).split("\0");
    unread = messages.pop();
    for (const reply of messages.map((text) => JSON.parse(text))) waiting[reply.id]?.(reply);
  });
  return async (method, params, sessionId) => {
    browser.stdio[3].write(JSON.stringify({ id: waiting.length, method, params, sessionId }) + "\0");
    const reply = await new Promise((resolve) => waiting.push(resolve));
    if (reply.error) throw new Error(reply.error.message);
    return reply.result;
  };
}

const onPath = process.env.PATH.split(delimiter).map((folder) => join(folder, "chromium"));
const chromium = process.env.CHROME_PATH ?? onPath.find(existsSync);
if (!chromium) {
  writeFileSync(process.env.SKIP_FILE, "Chromium wasn't found.");
  process.exit(0);
}

const profile = mkdtempSync(join(tmpdir(), "night-dial-"));
const flags = ["--headless", "--no-sandbox", "--remote-debugging-pipe", `--user-data-dir=${profile}`];
const stdio = ["ignore", "ignore", "ignore", "pipe", "pipe"];
const browser = spawn(chromium, flags, { stdio, timeout: 120_000 });
try {
  const send = talkTo(browser);
  const { targetId } = await send("Target.createTarget", { url: "about:blank" });
  const { sessionId } = await send("Target.attachToTarget", { targetId, flatten: true });
  await send("Page.navigate", { url: await serve(process.env.SITE) }, sessionId);
  const call = { expression: `(${listen})()`, awaitPromise: true, userGesture: true };
  const { exceptionDetails } = await send("Runtime.evaluate", call, sessionId);
  if (exceptionDetails) throw new Error(exceptionDetails.exception.description);
  console.log("The built page whistles in tune, and obeys its switch.");
} finally {
  browser.kill();
  await once(browser, "exit");
  rmSync(profile, { recursive: true, force: true, maxRetries: 10 });
}
