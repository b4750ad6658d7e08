#!/usr/bin/env node
// Page tests have no ears, so this opens the built site in Chromium and listens to what it plays.
// What it listens for is in in_page/checks.js.
import { inPage, newProfile, serve, visit, withTab } from "./outside/chromium.mjs";

const url = await serve(process.env.SITE);

// Visits the page with nothing saved, loads the checks, and gives the value of some JavaScript.
async function onFirstVisit(tab, code) {
  await tab.send("Page.navigate", { url: "about:blank" });
  await tab.send("Storage.clearDataForOrigin", { origin: new URL(url).origin, storageTypes: "all" });
  await visit(tab, url);
  return tab.evaluate(inPage("checks.js") + code);
}

await withTab(newProfile(), async (tab) => {
  for (const name of await onFirstVisit(tab, "Object.keys(checks)")) {
    await onFirstVisit(tab, `checks[${JSON.stringify(name)}]()`);
    console.log(`The loudspeaker ${name}.`);
  }
});
