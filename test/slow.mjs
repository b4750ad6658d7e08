#!/usr/bin/env node
// A page test's timers are never kept waiting. This slows Chromium down, and keeps it busy.
import { newProfile, serve, sleep, visitAndSwitchOn, withTab } from "./outside/chromium.mjs";

const url = await serve(process.env.SITE);

const onDesktop = (check) =>
  withTab(newProfile(), async (tab) => {
    await tab.send("Emulation.setDeviceMetricsOverride", { width: 1280, height: 800, deviceScaleFactor: 1, mobile: false });
    await check(tab);
  });

// A first visit is twelve seconds before a call, whose tune takes under five.
async function expectWholeTune(tab, when) {
  const notes = `document.querySelectorAll(".notepad > .staff rect").length`;
  await tab.evaluate(`until("ten notes ${when}", () => ${notes}, (count) => count === 10, 10_000)`);
  console.log(`Every note is taken down ${when}.`);
}

async function dragSlowly(tab) {
  await visitAndSwitchOn(tab, url);
  await tab.evaluate(`control("Hold the dial").click()`);
  await tab.send("Emulation.setCPUThrottlingRate", { rate: 8 });
  const mouse = (type, x) => tab.send("Input.dispatchMouseEvent", { type, x, y: 300, button: "left", buttons: 1 });
  await mouse("mousePressed", 400);

  // The drag goes on for longer than the page may fall behind, and no move waits for the last.
  const moves = [];
  for (const end = Date.now() + 20_000; Date.now() < end; await sleep(16)) {
    moves.push(mouse("mouseMoved", 400 + 3 * Math.abs((moves.length % 60) - 30)));
  }
  await Promise.all(moves);
  await mouse("mouseReleased", 400);
  await expectWholeTune(tab, "during a long drag on a slow device");
}

async function stall(tab) {
  await visitAndSwitchOn(tab, url);
  await tab.evaluate(`until("21:19", () => document.querySelector(".clock b").textContent >= "21:19")`);
  await tab.evaluate(`for (const end = Date.now() + 7000; Date.now() < end; );`);
  await expectWholeTune(tab, "though the page stalls for the whole call");
}

// A browser puts a drag and its frames before timers, so on a slow enough device none ever runs.
async function starveTimers(tab) {
  const source = `const setTimer = setTimeout;
    setTimeout = (run, ms) => setTimer(run, Math.max(ms ?? 0, (window.starvedUntil ?? 0) - Date.now()));`;
  await tab.send("Page.enable");
  await tab.send("Page.addScriptToEvaluateOnNewDocument", { source });
  await visitAndSwitchOn(tab, url);
  await tab.evaluate(`window.starvedUntil = Date.now() + 20_000; sleep(0)`);
  await expectWholeTune(tab, "though no timer runs for twenty seconds");
}

// On a slower one still, the moves come so thick that there are no frames either.
async function starveFrames(tab) {
  await visitAndSwitchOn(tab, url);
  await tab.evaluate(`(async () => {
    for (const end = Date.now() + 20_000; Date.now() < end; await Promise.resolve()) {
      document.querySelector(".glass").dispatchEvent(new PointerEvent("pointermove", { bubbles: true }));
      for (const next = Date.now() + 100; Date.now() < next; );
    }
  })()`);
  await expectWholeTune(tab, "though nothing but a pointer's moves runs for twenty seconds");
}

await onDesktop(dragSlowly);
await Promise.all([stall, starveTimers, starveFrames].map(onDesktop));
