// What the loudspeaker has to do. Each check gets a first visit to the page, at 21:14.

// Radio Marram is on 6,012 kHz, and whistles when the needle is beside it.
async function hearWhistle(hz) {
  slide("Tuning", 6_012_000 - hz);
  await until(`a whistle of ${hz} Hz`, () => heard(5).map(pitchOf), (all) => all.every((it) => it === hz));
}

// The weather ship's teleprinter hops among eight tones at random, so a second of its sound fits
// the picture in just one place.
const teleprinterHz = 6_088_000;

// How many ticks the sound is behind the picture, or NaN unless they fit in just one place.
async function ticksBehindPicture() {
  await new Promise(requestAnimationFrame);
  const [sound, shown] = [heard(34), pitchesShown(60)];
  const pitches = sound.map(pitchOf);
  const fits = [];
  for (let lag = -10; lag <= 20; lag++) {
    const misses = pitches.filter((hz, age) => age >= 10 && !isNear(hz, shown[age + lag]));
    if (misses.length <= 4) fits.push(lag);
  }
  return fits.at(-1) - fits[0] <= 1 ? fits[0] : NaN;
}

// The two may count four ticks apart, and the sound then waits for up to two in a queue.
async function hearThePicture(when) {
  await until(`the sound to fit the picture ${when}`, ticksBehindPicture, (lag) => -4 <= lag && lag <= 6);
}

// The middle of the last ten ticks' loudnesses, which a crash of static doesn't move.
const loudness = () => heard(10).map(loudnessOf).sort((a, b) => a - b)[5];

async function loudnessAt(volume) {
  slide("Volume", volume);
  await sleep(800);
  return loudness();
}

const silence = 1e-4;

// Presses a tune's button, and gives the pitches that are held while it plays, without repeats.
async function playFromHandbook(name) {
  const button = control(`Play the tune of ${name}`);
  const held = [];
  button.click();
  do {
    await sleep(tickMs);
    const ticks = heard(3);
    const [hz, ...before] = ticks.map(pitchOf);
    const isHeld = before.every((it) => isNear(it, hz)) && ticks.every((it) => loudnessOf(it) > 0.02);
    if (isHeld && !isNear(hz, held.at(-1))) held.push(hz);
  } while (button.ariaPressed === "true");
  return held;
}

const checks = {
  async "whistles in tune, and obeys its switch"() {
    control("Power").click();
    await hearWhistle(1000);
    await hearWhistle(600);
    control("Power").click();
    await until("silence", () => ear.context.state === "suspended");
    control("Power").click();
    await hearWhistle(1500);
  },

  async "plays what the picture shows, when it shows it"() {
    slide("Tuning", teleprinterHz);
    zoomRightIn();
    control("Power").click();
    await hearThePicture("at first");
    await hearWhistle(1000);
    await sleep(1000);
    slide("Tuning", teleprinterHz);
    await hearThePicture("after tuning away and back");
    control("Doze an hour").click();
    await sleep(1500);
    await hearThePicture("after a doze");
    control("Power").click();
    await sleep(1500);
    control("Power").click();
    await hearThePicture("after being switched off");
  },

  async "plays a tune from the handbook, and then goes back to the band"() {
    control("Power").click();
    await hearWhistle(1500);
    const tune = [880, 659, 880, 659, 587, 440];
    await until(
      `the tune ${tune}`,
      async () => (await playFromHandbook("Skerry Light")).filter((hz) => !isNear(hz, 1500)),
      (held) => held.length === tune.length && held.every((hz, i) => isNear(hz, tune[i])),
    );
    await until("the whistle again", () => pitchOf(heard(1)[0]), (hz) => hz === 1500);
  },

  async "plays on unchanged while the dial is held and the picture is moved"() {
    control("Power").click();
    await hearWhistle(1000);
    control("Hold the dial").click();
    scrollSideways(2000);
    await until("the needle to leave the picture", () => document.querySelector(".strip"));

    async function pitchesWhileLooking() {
      for (let step = 0; step < 30; step++) {
        scrollSideways(step % 2 ? 100 : -100);
        if (step % 5 === 0) control(step % 10 ? "Zoom out" : "Zoom in").click();
        await sleep(tickMs);
      }
      return heard(25).map(pitchOf);
    }

    await until("the same whistle throughout", pitchesWhileLooking, (all) => all.every((it) => it === 1000));
  },

  async "follows the volume control, down to silence and back"() {
    control("Power").click();
    await hearWhistle(1000);
    await until("silence", () => loudnessAt(0), (it) => it < silence);
    await until(
      "a quarter of the level at half way",
      async () => (await loudnessAt(50)) / (await loudnessAt(100)),
      (ratio) => 0.22 < ratio && ratio < 0.28,
    );
  },

  async "is hushed during a doze, and wakes after it"() {
    control("Power").click();

    // A whole day takes nearly three seconds to pass, and ends with the same stations on the air.
    async function loudestWhileDozing() {
      await until("sound", loudness, (it) => it > 0.02);
      for (let hour = 0; hour < 24; hour++) control("Doze an hour").click();
      await sleep(2000);
      return Math.max(...heard(34).map(loudnessOf));
    }

    await hearWhistle(1000);
    await until("a hush", loudestWhileDozing, (it) => it < silence);
    await until("sound", loudness, (it) => it > 0.02);
    await hearWhistle(600);
  },
};
