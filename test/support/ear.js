// Runs in the page, before the page's own script. It swaps the AudioContext for one that renders to
// memory, so the page's real nodes are heard, and what's heard doesn't depend on the machine's speed.
const rate = 48_000;

// Presses each button in turn, `gap` seconds apart, and describes what followed each press. A label
// is a bell's name, or "mute" to mute or unmute, or "phone" to begin or end a phone call.
async function listen(labels, gap) {
  const context = new OfflineAudioContext(2, Math.round(labels.length * gap * rate), rate);
  const render = context.resume.bind(context);

  // As on a phone, nothing is heard until the page has asked for the context to resume, and that
  // waits for any call to end. A source that's started meanwhile begins when the context does.
  let state = "suspended", call = null;
  const held = [], start = AudioBufferSourceNode.prototype.start;
  AudioBufferSourceNode.prototype.start = function (...times) {
    if (state === "running") start.apply(this, times);
    else held.push(() => start.apply(this, times));
  };
  Object.defineProperty(context, "state", { get: () => state });
  context.resume = async () => {
    if (call) await call.promise;
    state = "running";
    for (const begin of held.splice(0)) begin();
  };
  window.AudioContext = function () { return context; };

  // The page's clock keeps time with the recording.
  const opened = performance.now();
  performance.now = () => opened + context.currentTime * 1000;

  function press(label) {
    if (label === "phone") {
      call?.resolve();
      call = call ? null : Promise.withResolvers();
    } else if (label === "mute") {
      document.querySelector(`[aria-label="Mute"], [aria-label="Unmute"]`).click();
    } else {
      document.querySelector(`button:is([aria-label="${label}"], [aria-label="${label}, yours"])`).click();
    }
  }

  const pauses = labels.map((_, i) => context.suspend(i * gap));
  const rendering = context.startRendering();
  const wasRunning = [];
  for (const [i, label] of labels.entries()) {
    await pauses[i];
    press(label);
    await new Promise((wake) => setTimeout(wake));
    wasRunning.push(state === "running");

    // A phone may suspend it again at any time.
    state = "suspended";
    await render();
  }

  const recording = await rendering;
  return labels.map((_, i) => [0, 1].map((ear) => {
    const samples = recording.getChannelData(ear).slice(i * gap * rate, (i + 1) * gap * rate);
    return describe(wasRunning[i] ? samples : samples.fill(0));
  }));
}

// `pitch` is the strongest in the first 0.3 seconds, in semitones above middle C and to the nearest
// quarter of one. It's null for silence.
function describe(samples) {
  const peak = samples.reduce((most, sample) => Math.max(most, Math.abs(sample)), 0);
  if (peak < 1e-5) return { peak, pitch: null };

  const opening = samples.subarray(0, 0.3 * rate);
  let best = { strength: 0 };
  for (let pitch = -12; pitch <= 48; pitch += 0.25) {
    const strength = strengthAt(opening, 261.63 * 2 ** (pitch / 12));
    if (strength > best.strength) best = { pitch, strength };
  }

  return { peak, pitch: best.pitch };
}

// Goertzel's algorithm.
function strengthAt(samples, hertz) {
  const turn = 2 * Math.cos(2 * Math.PI * hertz / rate);
  let last = 0, before = 0;
  for (const sample of samples) [last, before] = [sample + turn * last - before, last];
  return last * last + before * before - turn * last * before;
}
