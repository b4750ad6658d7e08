// Ears, eyes and hands for the checks. This runs in the page, and knows nothing of its code.

const tickMs = 40;

// Taps whatever is connected to the loudspeaker, and keeps the last 34 ticks of it.
let ear;
const connect = AudioNode.prototype.connect;
AudioNode.prototype.connect = function (target) {
  if (target instanceof AudioDestinationNode) {
    ear ??= new AnalyserNode(this.context, { fftSize: 32_768 });
    connect.call(this, ear);
  }
  return connect.call(this, target);
};

const sleep = (ms) => new Promise((resolve) => setTimeout(resolve, ms));

// A busy machine can spoil any one measurement, so this measures until it gets a right one.
async function until(what, measure, isRight = Boolean, patienceMs = 30_000) {
  const deadline = Date.now() + patienceMs;
  for (;;) {
    const measured = await measure();
    if (isRight(measured)) return measured;
    if (Date.now() > deadline) throw new Error(`wanted ${what}, but last got ${measured}`);
    await sleep(50);
  }
}

function control(label) {
  const controls = [...document.querySelectorAll("button, input")];
  return controls.find((it) => (it.ariaLabel ?? it.textContent) === label);
}

function slide(label, value) {
  control(label).value = value;
  control(label).dispatchEvent(new Event("input", { bubbles: true }));
}

// The samples of each of the last ticks, newest first.
function heard(tickCount) {
  if (!ear) return Array(tickCount).fill([0]);
  const samples = new Float32Array(ear.fftSize);
  ear.getFloatTimeDomainData(samples);
  samples.reverse();
  const size = (ear.context.sampleRate * tickMs) / 1000;
  return Array.from({ length: tickCount }, (_, age) => samples.subarray(age * size, (age + 1) * size));
}

const loudnessOf = (samples) => Math.hypot(...samples) / Math.sqrt(samples.length);

// The loudest pitch in some samples, by Goertzel's method, or 0 for silence.
function pitchOf(samples) {
  let loudest = { hz: 0, power: 0 };
  for (let hz = 300; ear && hz <= 1600; hz += 10) {
    const turn = 2 * Math.cos((2 * Math.PI * hz) / ear.context.sampleRate);
    let last = 0;
    let before = 0;
    for (const sample of samples) {
      const next = sample + turn * last - before;
      before = last;
      last = next;
    }
    const power = last * last + before * before - turn * last * before;
    if (power > loudest.power) loudest = { hz, power };
  }
  return loudest.hz;
}

const isNear = (hz, wanted) => Math.abs(hz - wanted) < 15;

// Narrows the picture to 4,000 Hz on each side of the needle.
function zoomRightIn() {
  for (let i = 0; i < 8; i++) control("Zoom in").click();
}

function scrollSideways(deltaX) {
  const event = new WheelEvent("wheel", { deltaX, bubbles: true, cancelable: true });
  document.querySelector(".glass").dispatchEvent(event);
}

// The pitch that each of the picture's top rows shows, newest first, once it's zoomed right in.
// A tone is a pair of lines, one on each side of the needle.
function pitchesShown(rowCount) {
  const canvas = document.querySelector(".waterfall");
  const { width, data } = canvas.getContext("2d").getImageData(0, 0, canvas.width, rowCount);
  const green = (x, y) => data[4 * (y * width + x) + 1];
  return Array.from({ length: rowCount }, (_, y) => {
    let brightest = { hz: 0, brightness: 0 };
    for (let x = 0; x < width; x++) {
      const hz = ((x + 0.5) * 8000) / width - 4000;
      const brightness = Math.min(green(x, y), green(width - 1 - x, y));
      if (hz > 250 && brightness > brightest.brightness) brightest = { hz, brightness };
    }
    return brightest.hz;
  });
}
