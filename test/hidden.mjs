#!/usr/bin/env node
// Chromium gives a hidden tab that's silent only one timer a second, which a page test doesn't.
import { newProfile, serve, visit, withTab } from "./outside/chromium.mjs";

const url = await serve(process.env.SITE);

// These three run in the page.
async function saveCardInDecember() {
  const tick = 60 * 72_000 + 21 * 3000 + 5 * 50; // 20 December, at 21:05.
  localStorage["night-dial.clock"] = JSON.stringify({ lead: tick - Math.floor(Date.now() / tickMs) });
  localStorage["night-dial.logbook"] = `{"cards":[{"call_sign":"KRF","heard_at":64090}]}`;
}

// Those timers come on the second, so it matters how far into one the press is.
async function skipInSilence(phaseMs) {
  slide("Volume", 0);
  control("Power").click();
  await sleep(2000 + phaseMs - (Date.now() % 1000));
  control("Skip the wait").click();
  await sleep(100);
}

async function findStamp() {
  await until("the tab to be hidden", () => document.hidden);
  await until("the winter stamp", () => document.querySelector(".news p"), Boolean, 15_000);
}

for (const phaseMs of [0, 330, 670]) {
  await withTab(newProfile(), async (tab) => {
    for (const step of [saveCardInDecember, skipInSilence]) {
      await visit(tab, url);
      await tab.evaluate(`(${step})(${phaseMs})`);
    }
    await tab.send("Target.createTarget", { url: "about:blank" });
    await tab.evaluate(`(${findStamp})()`);
  });
}

console.log("Skip the wait earns its stamp in a silent tab that's hidden at once.");
