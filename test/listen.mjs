#!/usr/bin/env node
// Listens to what the built page sends to the loudspeakers. The claims and the page tests stop at
// `Speaker.play`, so only this would notice a wrong pitch or a loose connection after that.
import assert from "node:assert/strict";
import { readFileSync } from "node:fs";
import { withSite } from "./support/chromium.mjs";

const ear = readFileSync(new URL("support/ear.js", import.meta.url), "utf8");

const letters = ["C", "C♯", "D", "E♭", "E", "F", "F♯", "G", "A♭", "A", "B♭", "B"];
const keyOf = (pitch) => letters[pitch % 12] + (4 + Math.floor(pitch / 12));
const everyPitch = [...Array(25).keys()];

// Each has bought just the bronze that's hanging in it.
const fullTower = { building: "tower", hung: everyPitch.slice(0, 24), bought: 9818 };
const patchyTower = { building: "tower", hung: [1, 12, 22], bought: 1600 + 128 + 13 };

// The deepest bell and its echo have died away within this many seconds.
const untilQuiet = 5;

const pitchesOf = (heard) => heard.map((ears) => ears.map(({ pitch }) => pitch));
const inBothEars = (pitches) => pitches.map((pitch) => [pitch, pitch]);

function assertAudibleAndUnclipped(heard) {
  for (const { peak } of heard.flat()) assert(0.1 < peak && peak < 1, `a stroke peaks at ${peak}`);
}

// The same choices come on every run.
function drawn(count, choices) {
  let seed = 1;
  return Array.from({ length: count }, () => choices[(seed = seed * 48_271 % 2_147_483_647) % choices.length]);
}

// What should follow each press, given time for the one before to die away.
function expectedPitches(tower, labels) {
  let isMuted = false, isOnCall = false;
  return labels.map((label) => {
    if (label === "mute") isMuted = !isMuted;
    if (label === "phone") isOnCall = !isOnCall;
    if (isMuted || isOnCall) return null;
    return [...tower.hung, 24].find((pitch) => keyOf(pitch) === label) ?? null;
  });
}

await withSite(process.env.SITE, async (visit) => {
  function press(tower, labels, gap = untilQuiet) {
    const requests = [0, 1, 2].map((person) => ({ person, occasion: "market" }));
    const save = JSON.stringify({ seed: 1, tower, requests });
    return visit(
      `localStorage.setItem("game", ${JSON.stringify(save)});\n${ear}`,
      `listen(${JSON.stringify(labels)}, ${gap})`,
    );
  }

  console.log("every bell sounds its own pitch, when it's first made and when it's struck again");
  const twice = [...everyPitch, ...everyPitch];
  const scale = await press(fullTower, twice.map(keyOf));
  assert.deepEqual(pitchesOf(scale), inBothEars(twice));
  assertAudibleAndUnclipped(scale);

  console.log("a bell that isn't owned is silent");
  assert.deepEqual(
    pitchesOf(await press(patchyTower, everyPitch.map(keyOf))),
    inBothEars(everyPitch.map((pitch) => ([1, 12, 22, 24].includes(pitch) ? pitch : null))),
  );

  console.log("a muted page is silent");
  assert.deepEqual(
    pitchesOf(await press(patchyTower, ["C6", "mute", "C6", "mute", "C6"])),
    inBothEars([24, null, null, null, 24]),
  );

  console.log("bells that were struck during a phone call don't sound when it ends");
  assert.deepEqual(
    pitchesOf(await press(patchyTower, ["phone", "C5", "C5", "mute", "phone", "mute", "C6"])),
    inBothEars([null, null, null, null, null, null, 24]),
  );

  console.log("in any mix of presses, calls and muting, a bell sounds as it's struck or never");
  const mix = drawn(50, ["C♯4", "C5", "G5", "B♭5", "C6", "mute", "phone", "phone"]);
  assert.deepEqual(pitchesOf(await press(patchyTower, mix)), inBothEars(expectedPitches(patchyTower, mix)));

  console.log("a browser that's a moment slow to start its sound plays only the latest stroke");
  const slowStart = await press(patchyTower, ["phone", "C5", "C5", "B♭5", "phone"], 0.25);
  assert.deepEqual(pitchesOf(slowStart), inBothEars([null, null, null, null, 22]));

  console.log("a run of heavy bells at the quickest tempo doesn't clip");
  const run = [0, 2, 4, 5, 7, 9, 11, 12, 7, 4, 0, 0, 0, 0, 4, 7];
  assertAudibleAndUnclipped(await press(fullTower, run.map(keyOf), 0.125));
});
