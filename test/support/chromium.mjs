// Serves the built site on the loopback address, and opens it in Chromium by the DevTools protocol.
import { spawn } from "node:child_process";
import { once } from "node:events";
import { existsSync } from "node:fs";
import { mkdtemp, readFile, rm } from "node:fs/promises";
import { createServer } from "node:http";
import { tmpdir } from "node:os";
import { delimiter, extname, join } from "node:path";

const contentTypes = { ".html": "text/html", ".js": "text/javascript", ".css": "text/css" };

async function serve(folder) {
  const server = createServer(async (request, response) => {
    const { pathname } = new URL(request.url, "http://127.0.0.1");
    const file = join(folder, pathname === "/" ? "index.html" : pathname);
    if (!existsSync(file)) return response.writeHead(404).end();
    response.writeHead(200, { "content-type": contentTypes[extname(file)] ?? "text/plain" });
    response.end(await readFile(file));
  });

  await once(server.listen(0, "127.0.0.1"), "listening");
  return server;
}

function findChromium() {
  const onPath = ["chromium", "chromium-browser", "chrome-headless-shell", "google-chrome"]
    .flatMap((name) => process.env.PATH.split(delimiter).map((folder) => join(folder, name)))
    .find(existsSync);
  const found = process.env.CHROME_PATH || onPath;
  if (!found) throw new Error("Chromium isn't on PATH, and CHROME_PATH isn't set");
  return found;
}

// Returns a function that sends a command and awaits its reply. Each message ends with a zero byte.
function connect(chromium) {
  const waiting = new Map();
  let unread = "", lastId = 0;
  chromium.stdio[4].setEncoding("utf8").on("data", (text) => {
    const messages = (unread + text).split("\0");
    unread = messages.pop();
    for (const reply of messages.map((message) => JSON.parse(message))) waiting.get(reply.id)?.(reply);
  });
  chromium.on("exit", () => waiting.forEach((answer) => answer({ error: { message: "it exited" } })));

  return async (method, params = {}, sessionId) => {
    const id = ++lastId;
    chromium.stdio[3].write(JSON.stringify({ id, method, params, sessionId }) + "\0");
    const { error, result } = await new Promise((answer) => waiting.set(id, answer));
    if (error) throw new Error(`Chromium failed at ${method}: ${error.message}`);
    return result;
  };
}

// Calls `work` with a function `visit(prepare, act, slowdown)`. That loads the page afresh at 1280 by
// 800, runs the script `prepare` before the page's own and `act` once it's drawn, and returns the
// value of `act`. The processor is `slowdown` times slower than usual.
export async function withSite(folder, work) {
  const program = findChromium();
  const server = await serve(folder);
  const profile = await mkdtemp(join(tmpdir(), "bells-"));
  const flags = ["--headless", "--remote-debugging-pipe", `--user-data-dir=${profile}`];
  flags.push("--disable-background-networking", "--no-first-run");

  // Chromium won't start its own sandbox as root.
  if (process.getuid?.() === 0) flags.push("--no-sandbox");
  const chromium = spawn(program, flags, { stdio: ["ignore", "ignore", "ignore", "pipe", "pipe"] });
  const exit = once(chromium, "exit");
  const send = connect(chromium);

  async function visit(prepare, act, slowdown = 1) {
    const { browserContextId } = await send("Target.createBrowserContext");
    const { targetId } = await send("Target.createTarget", { url: "about:blank", browserContextId });
    const { sessionId } = await send("Target.attachToTarget", { targetId, flatten: true });
    await send("Page.enable", {}, sessionId);
    const screen = { width: 1280, height: 800, deviceScaleFactor: 1, mobile: false };
    await send("Emulation.setDeviceMetricsOverride", screen, sessionId);
    await send("Emulation.setCPUThrottlingRate", { rate: slowdown }, sessionId);
    await send("Page.addScriptToEvaluateOnNewDocument", { source: prepare }, sessionId);
    await send("Page.navigate", { url: `http://127.0.0.1:${server.address().port}/` }, sessionId);
    const expression = `(async () => {
      while (!document.querySelector("main")) {
        if (performance.now() > 120_000) throw new Error("the page wasn't drawn");
        await new Promise((wake) => setTimeout(wake, 20));
      }
      return ${act};
    })()`;
    const options = { awaitPromise: true, returnByValue: true, userGesture: true };
    const { result, exceptionDetails } = await send("Runtime.evaluate", { expression, ...options }, sessionId);
    if (exceptionDetails) throw new Error(exceptionDetails.exception.description);
    await send("Target.disposeBrowserContext", { browserContextId });
    return result.value;
  }

  try {
    await work(visit);
  } finally {
    chromium.kill();
    await exit;
    server.close();
    await rm(profile, { recursive: true, force: true, maxRetries: 10 });
  }
}
