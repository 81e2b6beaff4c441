// Drives the built site in Chromium, for what a page test can't do: kill the browser, restart its
// graphics, or change its font size and its colors.
import { spawn } from "node:child_process";
import { once } from "node:events";
import { mkdtempSync, readFileSync, rmSync, statSync } from "node:fs";
import { createServer } from "node:http";
import { tmpdir } from "node:os";
import { extname, join } from "node:path";
import { setTimeout as sleep } from "node:timers/promises";

const patience = 30_000;
const types = { ".html": "text/html", ".js": "text/javascript", ".css": "text/css" };

// "/blank" shares the site's storage, so a save can be put there before the page opens.
const server = createServer((request, response) => {
  const path = new URL(request.url, "http://localhost").pathname;
  if (path === "/blank") return response.writeHead(200, { "content-type": "text/html" }).end();
  const file = join(process.env.SITE, path === "/" ? "index.html" : path);
  if (!statSync(file, { throwIfNoEntry: false })?.isFile()) return response.writeHead(404).end();
  response.writeHead(200, { "content-type": types[extname(file)] ?? "" }).end(readFileSync(file));
});
await once(server.listen(0, "127.0.0.1").unref(), "listening");
const origin = `http://127.0.0.1:${server.address().port}`;

// Runs `steps` in a browser that has never been used, and removes it afterward.
export async function withBrowser(steps, flags = []) {
  const browser = new Browser(flags);
  try {
    browser.start();
    await steps(browser);
  } finally {
    await browser.kill();
    rmSync(browser.profile, { recursive: true, maxRetries: 10 });
  }
}

class Browser {
  profile = mkdtempSync(join(tmpdir(), "wheel-"));
  #replies = new Map();
  #lastId = 0;

  constructor(flags) { this.flags = flags }

  start() {
    const program = process.env.CHROME_PATH || process.env.CHROME || "chromium";
    const flags = ["--headless", "--remote-debugging-pipe", `--user-data-dir=${this.profile}`];
    if (process.getuid() === 0) flags.push("--no-sandbox");
    const stdio = ["ignore", "ignore", "ignore", "pipe", "pipe"];
    const env = { ...process.env, TMPDIR: this.profile };  // A killed browser doesn't tidy up.
    this.child = spawn(program, [...flags, ...this.flags], { stdio, env, detached: true });
    this.exited = once(this.child, "exit");

    let unread = "";
    this.child.stdio[4].setEncoding("utf8").on("error", () => {}).on("data", text => {
      const messages = (unread + text).split("\0");
      unread = messages.pop();
      for (const reply of messages.map(JSON.parse)) this.#replies.get(reply.id)?.(reply);
    });
  }

  // Ends all of its processes at once, with no chance to write anything.
  async kill() {
    const isRunning = this.child.exitCode === null && this.child.signalCode === null;
    if (isRunning) process.kill(-this.child.pid, "SIGKILL");
    await this.exited;
  }

  // Closes it as a person would, so that everything is written.
  async quit() {
    await this.send("Browser.close");
    await this.exited;
  }

  send(method, params = {}, sessionId) {
    const id = ++this.#lastId;
    this.child.stdio[3].write(JSON.stringify({ id, method, params, sessionId }) + "\0");
    return new Promise((resolve, reject) => {
      const timer = setTimeout(() => reject(new Error(`${method} got no reply`)), patience);
      this.#replies.set(id, ({ result, error }) => {
        clearTimeout(timer);
        this.#replies.delete(id);
        if (error) reject(new Error(`${method}: ${error.message}`));
        else resolve(result);
      });
    });
  }

  async newTab() {
    const { targetId } = await this.send("Target.createTarget", { url: "about:blank" });
    const { sessionId } = await this.send("Target.attachToTarget", { targetId, flatten: true });
    const tab = new Tab((method, params) => this.send(method, params, sessionId));
    await tab.send("Page.enable");
    return tab;
  }
}

class Tab {
  constructor(send) { this.send = send }

  // Calls a function in the page. It can use nothing from here but its arguments.
  async run(code, ...args) {
    const expression = `(${code})(...${JSON.stringify(args)})`;
    const options = { returnByValue: true, awaitPromise: true };
    const reply = await this.send("Runtime.evaluate", { expression, ...options });
    if (reply.exceptionDetails) throw new Error(reply.exceptionDetails.exception.description);
    return reply.result.value;
  }

  async until(code, ...args) {
    for (const end = Date.now() + patience; Date.now() < end; await sleep(25)) {
      const found = await this.run(code, ...args);
      if (found) return found;
    }
    const shown = await this.run(() => document.body.innerText);
    throw new Error(`Never true: ${code}\nfor: ${args}\nThe page shows: ${shown}`);
  }

  resize(width, height = 800) {
    const size = { width, height, deviceScaleFactor: 1, mobile: false };
    return this.send("Emulation.setDeviceMetricsOverride", size);
  }

  // This is the size in the browser's settings, which a page's `rem` follows.
  setFontSize(standard) { return this.send("Page.setFontSizes", { fontSizes: { standard } }) }

  // It takes media features, as in { "forced-colors": "active" }.
  setPreferences(wanted) {
    const features = Object.entries(wanted).map(([name, value]) => ({ name, value }));
    return this.send("Emulation.setEmulatedMedia", { features });
  }

  async visit(path = "/") {
    await this.send("Page.navigate", { url: origin + path });
    await this.until(() => document.readyState === "complete");
  }
}
