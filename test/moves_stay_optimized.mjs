#!/usr/bin/env node
// Fails if a drag, or pointing at members, makes Chromium throw away a function's optimized code
// again and again. That slows every move and changes nothing that a page test can see. This counts
// and doesn't time, so a busy machine can't fail it.
import { readFileSync } from "node:fs";
import { join } from "node:path";
import { scratchFolder, serve, withChromium } from "./chromium.mjs";
import { drags, pointings } from "./gestures.mjs";

// Code that settles is thrown away a few times, as it meets new kinds of value. Code that never
// settles is thrown away every few moves.
const mostDiscards = 12;

// A line of Chromium's log, for a function that met a value which its optimized code didn't expect.
const discard = /kind: deopt-eager.*?<JSFunction (.*?\))>/g;

// Returns the function whose code was thrown away most, from the load to the gesture's end.
async function mostDiscarded(site, gesture) {
  const log = join(scratchFolder(), "log");
  const engineFlags = [
    "--trace-deopt",
    "--redirect-code-traces",
    `--redirect-code-traces-to=${log}`,
    // With no compiling in the background, the counts don't depend on how fast the machine is.
    "--no-concurrent-recompilation",
  ];

  await withChromium([`--js-flags=${engineFlags.join(" ")}`], async openTab => {
    const tab = await openTab(site);
    for (const point of await gesture.begin(tab)) await tab.moveMouse(point);
  });

  const byFunction = Map.groupBy(readFileSync(log, "utf8").matchAll(discard), match => match[1]);
  if (byFunction.size === 0) throw new Error("Chromium's log isn't in the form that's expected.");
  const [name, matches] = [...byFunction].sort((one, other) => other[1].length - one[1].length)[0];
  return { name, times: matches.length };
}

const site = await serve(process.env.SITE);
for (const gesture of [...drags, ...pointings]) {
  const { name, times } = await mostDiscarded(site, gesture);
  const isTooOften = times > mostDiscards;
  if (isTooOften) process.exitCode = 1;
  console.log(`${isTooOften ? "FAILED" : "ok    "}  ${gesture.title}: ${times} discards of ${name}`);
}
