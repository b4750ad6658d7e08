#!/usr/bin/env node
// A page test can't kill its browser. This earns a card and two stamps in Chromium, kills it, and
// starts it again.
import { newProfile, serve, visit, withTab } from "./outside/chromium.mjs";

const url = await serve(process.env.SITE);
const profile = newProfile();

// These two run in the page.
async function earnCard() {
  control("Power").click();

  // This goes to December, since a card that had lost its first stamp would still show autumn's.
  for (let month = 0; month < 2; month++) control("Sleep a month").click();
  await sleep(3500);

  // A busy machine may miss a note, and then needs a second call.
  const choice = await until("a whole tune", () => {
    if (!document.querySelector(".notepad > .staff rect")) control("Skip the wait")?.click();
    return control("It's Radio Karafuu");
  }, Boolean, 150_000);
  choice.click();
  (await until("the card", () => control("Keep listening"))).click();

  for (let month = 0; month < 3; month++) control("Sleep a month").click();
  await sleep(3500);
  await until("a second stamp", () => {
    control("Skip the wait")?.click();
    return document.querySelector(".news p");
  }, Boolean, 150_000);
  await sleep(3000);
}

async function findCard() {
  (await until("the card that was earned", () => control("Cards, 1 of 20"))).click();
  const stamps = () => [...document.querySelectorAll(".stamped")].map((it) => it.textContent).join();
  await until("its stamps", stamps, (seasons) => seasons === "Winter,Spring");
}

const visitAnd = (steps) => async (tab) => {
  await visit(tab, url);
  await tab.evaluate(`(${steps})()`);
};

await withTab(profile, visitAnd(earnCard), "SIGKILL");
await withTab(profile, visitAnd(findCard));
console.log("A card and its stamps outlast a browser that's killed three seconds later.");
