// Runs in the page, before the page's own script, and notes when each stroke's sound is started.
let strokes = [], beforeStroke = () => {}, afterStroke = () => {};

const start = AudioBufferSourceNode.prototype.start;
AudioBufferSourceNode.prototype.start = function (...times) {
  beforeStroke();
  start.apply(this, times);
  strokes.push(performance.now());
  afterStroke(strokes.length);
};

const pause = (ms) => new Promise((wake) => setTimeout(wake, ms));

async function press(button) {
  document.querySelector(button).click();
  await pause(500);
}

// Presses a button that begins a tune, and returns the times of its strokes, in milliseconds.
async function time(button) {
  strokes = [];
  await press(button);
  while (!document.querySelector(".sky-score button")) await pause(500);
  return strokes;
}

// Practices a tune with the book open, replays it, and rings it as a request.
async function timeEachWay(title) {
  await press(".book");
  const practice = await time(`[aria-label="Practice ${title}"]`);
  await press(".tune-book header button");
  const replay = await time(".sky-score button");
  const request = await time(`[aria-label^="Ring ${title}"]`);
  return { practice, replay, request };
}

async function timeWithStall(title, strokeBefore, ms) {
  function stall() {
    for (const end = performance.now() + ms; performance.now() < end;);
  }

  afterStroke = (count) => count === strokeBefore && setTimeout(stall);
  const request = await time(`[aria-label^="Ring ${title}"]`);
  return { request, outcome: document.querySelector(".outcome").textContent };
}

// Rings the request that wins the game, and returns the times of the peal that follows.
async function timePeal(title) {
  await press(`[aria-label^="Ring ${title}"]`);
  while (!document.querySelector(".burst")) await pause(100);
  strokes = [];
  await pause(15_000);
  return strokes;
}

// Rings a request with timers that are this late, and says whether the picture is moving partway in.
async function isAnimated(delay) {
  timerDelay = delay;
  await press(".request button");
  await pause(1500);
  const isMoving = document.getAnimations().some((it) => it.effect.target.closest("svg"));
  while (!document.querySelector(".sky-score button")) await pause(500);
  return isMoving;
}

// Swaps in a clock that skips from timer to timer, so that the machine's own speed doesn't matter.
// Each stroke is then held up for the next of these times, and each timer for `timerDelay`.
let timerDelay = 0;
function holdUpStrokes(delays) {
  let now = 0, lastId = 0;
  const timers = new Map(), soon = setTimeout.bind(window);
  performance.now = () => now;
  window.setTimeout = (wake, ms = 0) => (timers.set(++lastId, { wake, due: now + ms }), lastId);
  window.clearTimeout = (id) => timers.delete(id);
  beforeStroke = () => now += delays[strokes.length];
  Object.defineProperty(AudioContext.prototype, "state", { value: "running" });

  (function runNextTimer() {
    soon(runNextTimer);
    if (timers.size === 0 || !document.querySelector("main")) return;
    const [id, { wake, due }] = [...timers].reduce((a, b) => (b[1].due < a[1].due ? b : a));
    timers.delete(id);
    now = Math.max(now, due + timerDelay);
    wake();
  })();
}
