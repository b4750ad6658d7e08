#!/usr/bin/env node
// A page test's page stops when the finger lifts. In Chromium it flies on, until a finger stops it.
import { newProfile, serve, sleep, visitAndSwitchOn, withTab } from "./outside/chromium.mjs";

const url = await serve(process.env.SITE);

await withTab(newProfile(), async (tab) => {
  await tab.send("Emulation.setDeviceMetricsOverride", { width: 390, height: 800, deviceScaleFactor: 1, mobile: true });
  await tab.send("Emulation.setTouchEmulationEnabled", { enabled: true });
  const touch = (type, y) => tab.send("Input.dispatchTouchEvent", { type, touchPoints: y ? [{ x: 100, y }] : [] });
  const frequency = () => tab.evaluate(`document.querySelector(".frequency b").textContent`);

  // Touches the picture, and says whether the browser took that for a tap.
  async function touchPicture() {
    await tab.evaluate(`window.wasTap = false; onclick = () => { wasTap = true }`);
    await touch("touchStart", 300);
    await touch("touchEnd");
    await sleep(1500);
    return tab.evaluate("wasTap");
  }

  async function flingAndStop() {
    await visitAndSwitchOn(tab, url);
    await tab.evaluate("scrollTo(0, 330); sleep(500)");
    const touches = [touch("touchStart", 500)];
    for (let y = 520; y <= 600; y += 20) {
      await sleep(16);
      touches.push(touch("touchMove", y));
    }
    await Promise.all([...touches, touch("touchEnd")]);
    await sleep(60);
    return !(await touchPicture());
  }

  // On a busy machine the page may have come to rest first.
  for (let tries = 1; !(await flingAndStop()); tries++) {
    if (tries === 20) throw new Error("the page was never caught moving");
  }
  if ((await frequency()) !== "6,165.0") throw new Error(`stopping the page tuned to ${await frequency()}`);
  await touchPicture();
  await tab.evaluate(`until("the next tap to tune", () => control("Tuning").value, (hz) => hz === "6134000")`);
});

console.log("A finger that stops a scroll doesn't tune, and the next one does.");
