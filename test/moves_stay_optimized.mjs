#!/usr/bin/env node
// Fails if a drag, or pointing at members, makes Chromium throw away a function's optimized code
// again and again. That slows every move and changes nothing that a page test can see. This counts
// and doesn't time, so a busy machine can't fail it.
import { readdirSync, readFileSync, writeFileSync } from "node:fs";
import { join } from "node:path";
import { hasSandbox, scratchFolder, serve, withChromium } from "./chromium.mjs";
import { drags, pointings } from "./gestures.mjs";

// Code that settles is thrown away a few times, as it meets new kinds of value. Code that never
// settles is thrown away every few moves.
const mostDiscards = 12;

// A line of Chromium's log, for a function that met a value which its optimized code didn't expect.
const discard = /kind: deopt-eager.*?<JSFunction (.*?\))>/g;

const engineFlags = [
  "--trace-deopt",
  // Each of Chromium's processes then logs to a file of its own, whose name ends in .asm.
  "--redirect-code-traces",
  // With no compiling in the background, the counts don't depend on how fast the machine is.
  "--no-concurrent-recompilation",
];

// Returns Chromium's log, from the page's load to the gesture's end.
async function logOf(site, gesture) {
  const folder = scratchFolder();
  await withChromium(async openTab => {
    const tab = await openTab(site);
    for (const point of await gesture.begin(tab)) await tab.moveMouse(point);
  }, { folder, flags: [`--js-flags=${engineFlags.join(" ")}`] });

  const files = readdirSync(folder).filter(name => name.endsWith(".asm"));
  return files.map(name => readFileSync(join(folder, name), "utf8")).join("\n");
}

function mostDiscarded(log) {
  const byFunction = Map.groupBy(log.matchAll(discard), match => match[1]);
  if (byFunction.size === 0) throw new Error("Chromium's log isn't in the form that's expected.");
  const [name, matches] = [...byFunction].sort((one, other) => other[1].length - one[1].length)[0];
  return { name, times: matches.length };
}

if (hasSandbox) {
  const advice = "Set STET_NO_BROWSER_SANDBOX=1, and pass it on with --script-env.";
  writeFileSync(process.env.SKIP_FILE, `Chromium can't write its log from its sandbox. ${advice}`);
  process.exit();
}

async function checkEach(site, gestures) {
  for (const gesture of gestures) {
    const { name, times } = mostDiscarded(await logOf(site, gesture));
    const isTooOften = times > mostDiscards;
    if (isTooOften) process.exitCode = 1;
    const verdict = isTooOften ? "FAILED" : "ok    ";
    console.log(`${verdict}  ${gesture.title}: ${times} discards of ${name}`);
  }
}

// Nothing is timed, so two browsers can share the work.
const site = await serve(process.env.SITE);
const remaining = [...drags, ...pointings].values();
await Promise.all([checkEach(site, remaining), checkEach(site, remaining)]);
