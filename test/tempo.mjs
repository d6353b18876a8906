#!/usr/bin/env node
// Times the built page's tunes when their strokes are held up. On the page tests' simulated clock,
// nothing ever is.
import assert from "node:assert/strict";
import { readFileSync } from "node:fs";
import { withSite } from "./support/chromium.mjs";

const stopwatch = readFileSync(new URL("support/stopwatch.js", import.meta.url), "utf8");

const belfry = {
  seed: 1,
  streets_known: 7,
  tower: { building: "belfry", hung: [5, 7, 9, 10, 12, 14, 16, 17, 19, 21, 22], bought: 1848 },
  requests: [0, 1, 2].map((person) => ({ person, occasion: "market" })),
};

// Olive's lamp is the last.
const lastDay = { ...belfry, streets_known: 9, delighted: Array.from({ length: 35 }, (_, i) => i + 1) };

const polkaGaps = [2, 1, 1, 1, 1, 2, 2, 1, 1, 4, 2, 1, 1, 1, 1, 2, 2, 1, 1].map((ticks) => ticks * 180);

// It goes down the belfry's ten natural bells three times, with a rest between.
const pealGaps = Array.from({ length: 29 }, (_, i) => (i % 10 === 9 ? 820 : 220));

const opening = (save) => `localStorage.setItem("game", ${JSON.stringify(JSON.stringify(save))});\n${stopwatch}`;

const sum = (times) => times.reduce((total, time) => total + time);
const gapsOf = (strokes) => strokes.slice(1).map((time, i) => time - strokes[i]);

// The same delays come on every run. The first stroke has none, since it sets the time.
function drawnDelays(longest) {
  let seed = longest;
  return Array.from({ length: 30 }, (_, i) => i && (seed = seed * 48_271 % 2_147_483_647) % longest);
}

const oneDelay = (position, ms) => Array(30).fill(0).with(position, ms);

// `proper` is the time from the first of these strokes to the last.
function assertInTime(way, strokes, count, proper, share) {
  const taken = Math.round(strokes.at(-1) - strokes[0]);
  console.log(`  ${way}: ${taken} ms, with gaps of ${gapsOf(strokes).map(Math.round).join(" ")}`);
  assert.equal(strokes.length, count);
  assert(Math.abs(taken - proper) <= share * proper, `the ${way} took ${taken} ms, and not ${proper}`);
}

await withSite(process.env.SITE, async (visit) => {
  // Calls `check` for every kind of tune, with the gaps between its strokes and what they should be.
  async function withDelays(delays, check) {
    const prepare = (save) => `${opening(save)}\nholdUpStrokes(${JSON.stringify(delays)})`;
    const polkas = await visit(prepare(belfry), `timeEachWay("Juno's Polka")`);
    const peal = await visit(prepare(lastDay), `timePeal("Olive's Rhyme")`);
    for (const [way, strokes] of Object.entries({ ...polkas, peal })) {
      const gaps = gapsOf(strokes), proper = way === "peal" ? pealGaps : polkaGaps;
      assert(gaps.length === proper.length && check(gaps, proper), `the ${way} had gaps of ${gaps.join(" ")}`);
    }
  }

  console.log("when every stroke is a little late, each is late by its own delay alone");
  const delays = drawnDelays(60);
  await withDelays(delays, (gaps, proper) => gaps.every((gap, i) => gap === proper[i] + delays[i + 1] - delays[i]));

  console.log("after one late stroke, the time is made up, and no note is cut by more than a third");
  await withDelays(oneDelay(3, 450), (gaps, proper) =>
    Math.round(sum(gaps)) === sum(proper) && gaps.every((gap, i) => gap >= proper[i] * 2 / 3));

  console.log("after a long stall, every other note has its proper length");
  await withDelays(oneDelay(7, 550), (gaps, proper) => gaps.every((gap, i) => gap === proper[i] + (i === 6 ? 550 : 0)));

  console.log("the picture is stilled when notes keep coming late, and for five minutes afterward");
  const animated = await visit(
    `${opening(belfry)}\nholdUpStrokes(Array(200).fill(0))`,
    "[await isAnimated(15), await isAnimated(25), await isAnimated(0), await pause(300_000).then(() => isAnimated(0))]",
  );
  assert.deepEqual(animated, [true, false, false, true]);

  console.log("on a processor that's four times slower, Juno's Polka is within a tenth of its time");
  const polkas = await visit(opening(belfry), `timeEachWay("Juno's Polka")`, 4);
  for (const [way, strokes] of Object.entries(polkas)) assertInTime(way, strokes, 20, 5040, 0.1);

  console.log("after a stall of three seconds, it goes on in tempo, and is paid in full");
  const { request, outcome } = await visit(opening(belfry), `timeWithStall("Juno's Polka", 5, 3000)`);
  assert(request[5] - request[4] >= 3000);
  assertInTime("rest", request.slice(5), 15, 3960, 0.05);
  assert.match(outcome, /^20 of 20 notes rang, for 684 coins\./);
});
