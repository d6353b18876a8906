// Runs in the page, before the page's own script, and notes when each stroke's sound is started.
let strokes = [], afterStroke = () => {};

const start = AudioBufferSourceNode.prototype.start;
AudioBufferSourceNode.prototype.start = function (...times) {
  start.apply(this, times);
  strokes.push(performance.now());
  afterStroke(strokes.length);
};

const pause = (ms) => new Promise((wake) => setTimeout(wake, ms));

async function press(button) {
  document.querySelector(button).click();
  await pause(500);
}

// Presses a button that begins a tune, and returns the times of its strokes, in milliseconds.
async function time(button) {
  strokes = [];
  await press(button);
  while (!document.querySelector(".sky-score button")) await pause(500);
  return strokes;
}

// Practices a tune with the book open, replays it, and rings it as a request.
async function timeEachWay(title) {
  await press(".book");
  const practice = await time(`[aria-label="Practice ${title}"]`);
  await press(".tune-book header button");
  const replay = await time(".sky-score button");
  const request = await time(`[aria-label^="Ring ${title}"]`);
  return { practice, replay, request };
}

async function timeWithStall(title, strokeBefore, ms) {
  function stall() {
    for (const end = performance.now() + ms; performance.now() < end;);
  }

  afterStroke = (count) => count === strokeBefore && setTimeout(stall);
  const request = await time(`[aria-label^="Ring ${title}"]`);
  return { request, outcome: document.querySelector(".outcome").textContent };
}
