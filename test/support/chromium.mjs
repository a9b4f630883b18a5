// Opens the built site in Chromium, for what a page test can't set up. Today is 1 March 2027.
import { spawn, spawnSync } from "node:child_process";
import { mkdtempSync, readFileSync, rmSync, writeFileSync } from "node:fs";
import { createServer } from "node:http";
import { tmpdir } from "node:os";
import { extname, join } from "node:path";

const types = { ".html": "text/html", ".css": "text/css", ".js": "text/javascript", ".svg": "image/svg+xml" };

function serveSite() {
  const server = createServer((request, response) => {
    const path = new URL(request.url, "http://site").pathname.replace(/\/$/, "/index.html");
    try {
      const body = readFileSync(join(process.env.SITE, path));
      response.writeHead(200, { "content-type": types[extname(path)] ?? "" }).end(body);
    } catch {
      response.writeHead(404).end();
    }
  });
  return new Promise(done => server.listen(0, "127.0.0.1", () => done(server)));
}

function findChromium() {
  const names = [process.env.CHROME_PATH, process.env.CHROME, "chromium", "google-chrome"];
  const found = names.find(name => name && spawnSync(name, ["--version"]).status === 0);
  if (found) return found;
  writeFileSync(process.env.SKIP_FILE, "Chromium isn't installed.");
  process.exit(0);
}

// Returns a function that sends one command of the DevTools protocol, and gives its result.
function connect(browser) {
  const waiting = new Map();
  let lastId = 0, unread = "";
  browser.stdio[4].setEncoding("utf8").on("data", text => {
    const messages = (unread + text).split("\0");
    unread = messages.pop();
    for (const reply of messages.map(one => JSON.parse(one))) waiting.get(reply.id)?.(reply);
  });
  return (method, params = {}, sessionId) => new Promise((done, fail) => {
    waiting.set(++lastId, ({ result, error }) => error ? fail(new Error(error.message)) : done(result));
    browser.stdio[3].write(JSON.stringify({ id: lastId, method, params, sessionId }) + "\0");
  });
}

function setTheDate() {
  const Real = Date, shift = Real.parse("2027-03-01T09:00:00Z") - Real.now();
  globalThis.Date = class extends Real {
    constructor(...given) { super(...(given.length ? given : [Date.now()])); }
    static now() { return Real.now() + shift; }
  };
}

// `use` gets `send` for a command, `run` to call a function in the page, and `load` to (re)load it.
export async function withPage(use) {
  const chromium = findChromium();
  const profile = mkdtempSync(join(tmpdir(), "bills-"));
  const server = await serveSite();
  const flags = ["--headless", "--remote-debugging-pipe", `--user-data-dir=${profile}`];
  if (process.getuid() === 0) flags.push("--no-sandbox"); // It won't start as root otherwise.
  const browser = spawn(chromium, flags, { stdio: ["ignore", "ignore", "ignore", "pipe", "pipe"], timeout: 300_000 });
  const closed = new Promise(done => browser.on("close", done));
  const command = connect(browser);
  server.unref();
  try {
    const { targetId } = await command("Target.createTarget", { url: "about:blank" });
    const { sessionId } = await command("Target.attachToTarget", { targetId, flatten: true });
    const send = (method, params) => command(method, params, sessionId);
    const run = async (code, ...given) => {
      const expression = `(${code})(...${JSON.stringify(given)})`;
      const reply = await send("Runtime.evaluate", { expression, awaitPromise: true, returnByValue: true });
      if (reply.exceptionDetails) throw new Error(reply.exceptionDetails.exception.description);
      return reply.result.value;
    };
    const load = async () => {
      await send("Page.navigate", { url: `http://127.0.0.1:${server.address().port}/` });
      await run(async () => {
        while (!document.querySelector(".chart")) await new Promise(requestAnimationFrame);
      });
    };
    await send("Page.enable");
    await send("Page.addScriptToEvaluateOnNewDocument", { source: `(${setTheDate})()` });
    await send("Emulation.setTimezoneOverride", { timezoneId: "UTC" });
    await send("Emulation.setDeviceMetricsOverride", { width: 1280, height: 1700, deviceScaleFactor: 1, mobile: false });
    await use({ send, run, load });
  } finally {
    command("Browser.close");
    await closed;
    server.close();
    rmSync(profile, { recursive: true, force: true, maxRetries: 5 });
  }
}
