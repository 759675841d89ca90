#!/usr/bin/env node
// Times the working tree against an earlier commit, and fails if a move of the mouse takes longer.
// It depends on a clock, so the gate doesn't run it. Run it from the project's top on an idle
// machine, with some words from a gesture's title to time only the ones that match.
import { execSync } from "node:child_process";
import { scratchFolder, serve, withChromium } from "../test/chromium.mjs";
import { drags, pointings } from "../test/gestures.mjs";

// Each is the commit whose speed those gestures have to keep.
const baselines = [
  { commit: "d53647c", gestures: drags },
  { commit: "6a0f6a7", gestures: pointings },
];

const rounds = 8;
const movesATurn = 10;

function build(project) {
  const site = scratchFolder();
  execSync(`stet build -o '${site}'`, { cwd: project, stdio: "pipe" });
  return serve(site);
}

function checkOut(commit) {
  const project = scratchFolder();
  execSync(`git archive ${commit} | tar -x -C '${project}'`);
  return project;
}

// Returns each site's milliseconds a move. They take short turns, so that a change in the machine's
// load falls on all alike.
async function timeInTurns(openTab, sites, gesture) {
  const runs = [];
  for (const site of sites) {
    const tab = await openTab(site);
    runs.push({ tab, path: await gesture.begin(tab), busy: 0 });
  }

  for (let done = 0; done < runs[0].path.length; done += movesATurn) {
    for (const run of runs) {
      const start = await run.tab.busyTime();
      for (const point of run.path.slice(done, done + movesATurn)) await run.tab.moveMouse(point);
      run.busy += await run.tab.busyTime() - start;
    }
  }

  for (const { tab } of runs) await tab.close();
  return runs.map(run => run.busy / run.path.length);
}

const mean = values => values.reduce((sum, value) => sum + value) / values.length;

function standardError(values) {
  return Math.sqrt(mean(values.map(value => (value - mean(values)) ** 2)) / (values.length - 1));
}

async function compare(openTab, oldSite, newSite, gesture) {
  const pairs = [];
  for (let round = 0; round < rounds; round++) {
    const inOrder = both => round % 2 === 0 ? both : both.toReversed();
    pairs.push(inOrder(await timeInTurns(openTab, inOrder([oldSite, newSite]), gesture)));
  }

  const differences = pairs.map(([before, now]) => now - before);
  return {
    before: mean(pairs.map(pair => pair[0])),
    now: mean(pairs.map(pair => pair[1])),
    noise: 3 * standardError(differences),
  };
}

const words = process.argv.slice(2).join(" ");
const newSite = await build(".");
for (const { commit, gestures } of baselines) {
  const chosen = gestures.filter(gesture => gesture.title.includes(words));
  if (chosen.length === 0) continue;
  const oldSite = await build(checkOut(commit));
  console.log(`Milliseconds a move, at ${commit} and now, and the difference:`);
  await withChromium(async openTab => {
    for (const gesture of chosen) {
      const { before, now, noise } = await compare(openTab, oldSite, newSite, gesture);
      const isSlower = now - before > noise;
      if (isSlower) process.exitCode = 1;
      const figures = [before, now, now - before].map(it => it.toFixed(2).padStart(6)).join("");
      const verdict = isSlower ? "SLOWER" : "ok    ";
      console.log(`${figures} ± ${noise.toFixed(2)}  ${verdict}  ${gesture.title}`);
    }
  });
}
