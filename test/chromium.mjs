// Drives a built site in Chromium with a mouse, for the scripts that check what a move costs.
import { spawn } from "node:child_process";
import { once } from "node:events";
import { mkdtempSync, rmSync } from "node:fs";
import { readFile } from "node:fs/promises";
import { createServer } from "node:http";
import { tmpdir } from "node:os";
import { extname, join } from "node:path";

const scratch = mkdtempSync(join(tmpdir(), "same-voters-"));
process.on("exit", () => rmSync(scratch, { recursive: true, force: true, maxRetries: 5 }));

// Makes a folder that's removed when the script ends.
export function scratchFolder() { return mkdtempSync(join(scratch, "folder-")); }

const contentTypes = { ".html": "text/html", ".js": "text/javascript", ".css": "text/css" };

// Serves a folder until the script ends, and returns its address.
export async function serve(folder) {
  const server = createServer(async (request, response) => {
    const file = request.url === "/" ? "index.html" : request.url;
    const body = await readFile(join(folder, file)).catch(() => null);
    response.writeHead(body ? 200 : 404, { "content-type": contentTypes[extname(file)] ?? "" });
    response.end(body);
  });

  await once(server.listen(0, "127.0.0.1").unref(), "listening");
  return `http://127.0.0.1:${server.address().port}/`;
}

// Root can't have Chromium's sandbox. Anyone else turns it off in the same way as for stet.
export const hasSandbox = process.getuid() !== 0 && !process.env.STET_NO_BROWSER_SANDBOX;

// Runs Chromium in a folder until `work` is done. That gets a function which opens a tab.
export async function withChromium(work, { folder = scratchFolder(), flags = [] } = {}) {
  const usualFlags = ["--headless", "--remote-debugging-pipe", `--user-data-dir=${folder}/profile`];
  if (!hasSandbox) usualFlags.push("--no-sandbox");
  const chromium = spawn(
    process.env.CHROME_PATH ?? process.env.CHROME ?? "chromium",
    [...usualFlags, ...flags],
    { cwd: folder, stdio: ["ignore", "ignore", "ignore", "pipe", "pipe"] },
  );

  const send = connect(chromium.stdio[3], chromium.stdio[4]);
  try {
    await work(address => Tab.open(send, address));
  } finally {
    // It may exit without a reply.
    send("Browser.close");
    await once(chromium, "exit");
  }
}

// Speaks the DevTools protocol, whose messages are JSON with a zero byte after each.
function connect(requests, replies) {
  const waiting = new Map();
  let lastId = 0, unread = "";
  replies.setEncoding("utf8").on("data", text => {
    const messages = (unread + text).split("\0");
    unread = messages.pop();
    for (const { id, result, error } of messages.map(message => JSON.parse(message))) {
      if (error) waiting.get(id).reject(new Error(error.message));
      else waiting.get(id)?.resolve(result);
    }
  });

  return (method, params, sessionId) => new Promise((resolve, reject) => {
    waiting.set(++lastId, { resolve, reject });
    requests.write(JSON.stringify({ id: lastId, method, params, sessionId }) + "\0");
  });
}

class Tab {
  #heldButton = "none";

  // Each tab has a window and a process of its own, so that none is hidden or warmed up by another.
  static async open(send, url) {
    const context = await send("Target.createBrowserContext");
    const { targetId } = await send("Target.createTarget", { url: "about:blank", ...context });
    const { sessionId } = await send("Target.attachToTarget", { targetId, flatten: true });
    const tab = new Tab();
    tab.send = (method, params) => send(method, params, sessionId);
    tab.close = () => send("Target.disposeBrowserContext", context);

    const size = { width: 1280, height: 1400, deviceScaleFactor: 1, mobile: false };
    await tab.send("Emulation.setDeviceMetricsOverride", size);
    await tab.send("Performance.enable", { timeDomain: "threadTicks" });
    await tab.send("Page.navigate", { url });
    await tab.run(() => new Promise(loaded => {
      if (document.readyState === "complete") loaded();
      else addEventListener("load", () => loaded());
    }));

    await tab.nextFrame();
    return tab;
  }

  // Calls a function in the page.
  async run(code, argument) {
    const expression = `(${code})(${JSON.stringify(argument)})`;
    const { result, exceptionDetails } =
      await this.send("Runtime.evaluate", { expression, awaitPromise: true, returnByValue: true });
    if (exceptionDetails) throw new Error(`${expression}: ${result.description}`);
    return result.value;
  }

  nextFrame() {
    return this.run(() => new Promise(drawn => requestAnimationFrame(() => setTimeout(drawn))));
  }

  async click(selector) {
    await this.run(it => document.querySelector(it).click(), selector);
    await this.nextFrame();
  }

  async scrollTo(selector) {
    await this.run(
      it => document.querySelector(it).scrollIntoView({ block: "center", behavior: "instant" }),
      selector,
    );

    await this.nextFrame();
  }

  boxes(selector) {
    return this.run(
      it => [...document.querySelectorAll(it)].map(node => node.getBoundingClientRect().toJSON()),
      selector,
    );
  }

  // Each of these waits until the page has handled it, so that no two moves are merged.
  moveMouse(to) { return this.#mouse("mouseMoved", to, this.#heldButton); }

  pressMouse(at) {
    this.#heldButton = "left";
    return this.#mouse("mousePressed", at, "left");
  }

  releaseMouse(at) {
    this.#heldButton = "none";
    return this.#mouse("mouseReleased", at, "left");
  }

  #mouse(type, { x, y }, button) {
    return this.send("Input.dispatchMouseEvent", { type, x, y, button });
  }

  // The milliseconds of CPU that the page's tasks have taken so far. Chromium's totals for script,
  // style and layout leave out most of the page's own code.
  async busyTime() {
    await this.nextFrame();
    const { metrics } = await this.send("Performance.getMetrics");
    return metrics.find(metric => metric.name === "TaskDuration").value * 1000;
  }
}
