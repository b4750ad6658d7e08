#!/usr/bin/env node
// A page test can't kill its browser. This earns a card in Chromium, kills it, and starts it again.
import { inPage, newProfile, serve, withTab } from "./outside/chromium.mjs";

const url = await serve(process.env.SITE);
const profile = newProfile();

// These two run in the page.
async function earnCard() {
  await until("the page", () => control("Power"));
  control("Power").click();

  // A busy machine may miss a note, and then needs a second call.
  const choice = await until("a whole tune", () => {
    if (!document.querySelector(".notepad > .staff rect")) control("Skip the wait")?.click();
    return control("It's Radio Karafuu");
  }, Boolean, 150_000);
  choice.click();
  await until("the card", () => control("Keep listening"));
  await sleep(3000);
}

async function findCard() {
  await until("the card that was earned", () => control("Cards, 1 of 20"));
}

const visit = (steps) => async (tab) => {
  await tab.send("Page.navigate", { url });
  await tab.evaluate(`${inPage("senses.js")}(${steps})()`);
};

await withTab(profile, visit(earnCard), "SIGKILL");
await withTab(profile, visit(findCard));
console.log("A card outlasts a browser that's killed three seconds later.");
