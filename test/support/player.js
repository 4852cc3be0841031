// Runs in the page before the game does. It makes the game repeatable, and plays it.

// Frames are stamped by this clock, so the scene stands still unless the player waits.
let clock = 0;
const nextFrame = requestAnimationFrame.bind(window);
window.requestAnimationFrame = callback => nextFrame(() => callback(clock));
crypto.getRandomValues = numbers => numbers.fill(0x5eed5eed);

const find = selector => document.querySelector(selector);
const findAll = selector => [...document.querySelectorAll(selector)];
const button = label => findAll("button").find(it => it.textContent == label || it.ariaLabel == label);
const gauge = part => ["cx", "cy"].map(name => Number(find(`figure .${part}`).getAttribute(name)));

async function frames(count) {
  for (let i = 0; i < count; i++) await new Promise(done => nextFrame(() => setTimeout(done)));
}

async function until(condition) {
  for (const end = Date.now() + 30_000; !condition(); await frames(1)) {
    if (Date.now() > end) throw new Error(`gave up waiting for ${condition}`);
  }
}

async function wait(seconds) {
  for (let i = 0; i < seconds * 4; i++) {
    clock += 250;
    await frames(1);
  }
}

async function choose(label) {
  await until(() => button(label)?.disabled === false);
  button(label).click();
  await frames(3);
}

function pointAt(clientX, clientY) {
  find("#stage").dispatchEvent(new PointerEvent("pointermove", { clientX, clientY }));
}

// From here on, this is `soak` of site/src/helpers.tests, for a window of 600 by 300.
function lead(x, y) {
  const [across, along] = gauge("weight");
  pointAt(300 + 22.4 * x, 137.76 + 22.4 * (0.43 * y + (across * x + along * y / 2) / 60));
}

async function barkFrom(x, y) {
  lead(x / Math.hypot(x, y) / 2, y / Math.hypot(x, y) / 2);
  await wait(0.25);
  find(".bark").click();
}

async function holdAndTip(degrees, liters) {
  const [x, y] = [Math.sin(degrees * Math.PI / 180), Math.cos(degrees * Math.PI / 180)];
  lead(-2 * x, -2 * y);
  await wait(0.75);
  while (parseInt(find("#pooled").textContent) < liters) {
    for (const side of [-1, 1]) {
      await barkFrom(side * x + gauge("weight")[0] / 10, side * y + gauge("weight")[1] / 10);
      await wait(0.75);
      if (side * (gauge("weight")[0] * x + gauge("weight")[1] * y) > 1.4) await wait(0.25);
    }
  }

  await barkFrom(-x, -y);
  while (button("Bark!")) await wait(0.25);
}

async function waitForPhotograph() {
  while (!find(".polaroid")) await wait(0.25);
}
