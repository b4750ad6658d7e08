// Serves the built site, and drives Chromium, for the scripts in the folder above.
import { spawn } from "node:child_process";
import { once } from "node:events";
import { existsSync, mkdtempSync, readFileSync, rmSync, writeFileSync } from "node:fs";
import { createServer } from "node:http";
import { tmpdir } from "node:os";
import { delimiter, extname, join } from "node:path";

const onPath = process.env.PATH.split(delimiter).map((folder) => join(folder, "chromium"));
const chromium = process.env.CHROME_PATH ?? onPath.find(existsSync);
if (!chromium) {
  writeFileSync(process.env.SKIP_FILE, "Chromium wasn't found.");
  process.exit(0);
}

export const inPage = (name) => readFileSync(new URL(`../in_page/${name}`, import.meta.url), "utf8");

export const sleep = (ms) => new Promise((resolve) => setTimeout(resolve, ms));

// Where a browser keeps what it saves. It lasts until the script ends.
export function newProfile() {
  const profile = mkdtempSync(join(tmpdir(), "night-dial-"));
  process.on("exit", () => rmSync(profile, { recursive: true, force: true, maxRetries: 10 }));
  return profile;
}

export async function serve(folder) {
  const types = { ".html": "text/html", ".js": "text/javascript", ".css": "text/css" };
  const server = createServer((request, response) => {
    const file = join(folder, request.url === "/" ? "index.html" : request.url);
    if (!existsSync(file)) return response.writeHead(404).end();
    response.writeHead(200, { "content-type": types[extname(file)] ?? "" }).end(readFileSync(file));
  });
  await once(server.listen(0, "127.0.0.1").unref(), "listening");
  return `http://127.0.0.1:${server.address().port}/`;
}

// Returns a function that sends one DevTools command, and waits for its result.
function talkTo(browser) {
  const waiting = [];
  let unread = "";
  browser.stdio[4].on("data", (chunk) => {
    const messages = (unread + chunk).split("\0");
    unread = messages.pop();
    for (const reply of messages.map((text) => JSON.parse(text))) waiting[reply.id]?.(reply);
  });
  return async (method, params, sessionId) => {
    browser.stdio[3].write(JSON.stringify({ id: waiting.length, method, params, sessionId }) + "\0");
    const reply = await new Promise((resolve) => waiting.push(resolve));
    if (reply.error) throw new Error(reply.error.message);
    return reply.result;
  };
}

// Starts a browser, passes its one tab to `use`, and then ends the browser with a signal.
export async function withTab(profile, use, signal = "SIGTERM") {
  const flags = ["--headless", "--no-sandbox", "--remote-debugging-pipe", `--user-data-dir=${profile}`];
  const stdio = ["ignore", "ignore", "ignore", "pipe", "pipe"];
  const browser = spawn(chromium, flags, { stdio, timeout: 480_000, detached: true });
  try {
    const sendToBrowser = talkTo(browser);
    const { targetId } = await sendToBrowser("Target.createTarget", { url: "about:blank" });
    const { sessionId } = await sendToBrowser("Target.attachToTarget", { targetId, flatten: true });
    const send = (method, params) => sendToBrowser(method, params, sessionId);
    async function evaluate(expression) {
      const call = { expression, awaitPromise: true, returnByValue: true, userGesture: true };
      const { result, exceptionDetails } = await send("Runtime.evaluate", call);
      if (exceptionDetails) throw new Error(exceptionDetails.exception.description);
      return result.value;
    }

    await use({ send, evaluate });
  } finally {
    // This reaches the browser's helpers too, one of which does the saving.
    process.kill(-browser.pid, signal);
    await once(browser, "exit");
  }
}

// Opens the page and waits for it. What's evaluated after this can use in_page/senses.js.
export async function visit(tab, url) {
  await tab.send("Page.navigate", { url });
  await tab.evaluate(`${inPage("senses.js")}until("the page", () => Boolean(control("Power")))`);
}

export async function visitAndSwitchOn(tab, url) {
  await visit(tab, url);
  await tab.evaluate(`control("Power").click()`);
}
