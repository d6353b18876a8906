#!/usr/bin/env node
// Times the built page's tunes by the real clock. The page tests have a simulated one, on which
// drawing and making a sound take no time.
import assert from "node:assert/strict";
import { readFileSync } from "node:fs";
import { withSite } from "./support/chromium.mjs";

const stopwatch = readFileSync(new URL("support/stopwatch.js", import.meta.url), "utf8");

const belfry = {
  seed: 1,
  streets_known: 7,
  tower: { building: "belfry", hung: [5, 7, 9, 10, 12, 14, 16, 17, 19, 21, 22], bought: 1848 },
  requests: [0, 1, 2].map((person) => ({ person, occasion: "market" })),
};

const opening = (save) => `localStorage.setItem("game", ${JSON.stringify(JSON.stringify(save))});\n${stopwatch}`;

// `proper` is the time from the first of these strokes to the last.
function assertInTime(way, strokes, count, proper, share) {
  const gaps = strokes.slice(1).map((time, i) => Math.round(time - strokes[i]));
  const taken = Math.round(strokes.at(-1) - strokes[0]);
  console.log(`  ${way}: ${taken} ms, with gaps of ${gaps.join(" ")}`);
  assert.equal(strokes.length, count);
  assert(Math.abs(taken - proper) <= share * proper, `the ${way} took ${taken} ms, and not ${proper}`);
}

await withSite(process.env.SITE, async (visit) => {
  console.log("on a processor that's four times slower, Juno's Polka is within a tenth of its time");
  const polkas = await visit(opening(belfry), `timeEachWay("Juno's Polka")`, 4);
  for (const [way, strokes] of Object.entries(polkas)) assertInTime(way, strokes, 20, 5040, 0.1);

  console.log("after a stall of three seconds, it goes on in tempo, and is paid in full");
  const { request, outcome } = await visit(opening(belfry), `timeWithStall("Juno's Polka", 5, 3000)`);
  assert(request[5] - request[4] >= 3000);
  assertInTime("rest", request.slice(5), 15, 3960, 0.05);
  assert.match(outcome, /^20 of 20 notes rang, for 684 coins\./);
});
