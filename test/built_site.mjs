#!/usr/bin/env node
// Serves the built site from a subfolder, and opens it in Chromium. A page test can't do this, since
// its site is always at the top of its host, and it has no real worker to fail.
import assert from "node:assert/strict";
import { spawn } from "node:child_process";
import { once } from "node:events";
import { mkdtemp, readFile, rm } from "node:fs/promises";
import { createServer } from "node:http";
import { tmpdir } from "node:os";
import { extname, join } from "node:path";
import { setTimeout as sleep } from "node:timers/promises";

const folder = "/maps/town/";
const types = {
  ".html": "text/html",
  ".js": "text/javascript",
  ".svg": "image/svg+xml",
  ".wasm": "application/wasm",
};

// No design is known to fail. So this goes before the worker's script, and makes the growth trap.
// Stet numbers a Wasm module's exports, and x0 is `atlas_of`.
const trap = `{
  const real = Object.getOwnPropertyDescriptor(WebAssembly.Instance.prototype, "exports").get;
  const fail = () => { throw new WebAssembly.RuntimeError("unreachable"); };
  Object.defineProperty(WebAssembly.Instance.prototype, "exports", {
    get() {
      const all = Object.entries(real.call(this));
      return Object.fromEntries(all.map(([name, it]) => [name, name == "x0" ? fail : it]));
    },
  });
}`;

// What's wrong with the worker: "missing", "trapping" or nothing.
let fault = null;

const server = createServer(async (request, response) => {
  const path = new URL(request.url, "http://site").pathname;
  const name = path.slice(folder.length) || "index.html";
  const file = await readFile(join(process.env.SITE, name)).catch(() => null);
  const state = /worker/.test(name) ? fault : null;
  if (!path.startsWith(folder) || !file || state == "missing") return response.writeHead(404).end();

  response.writeHead(200, {
    "content-type": types[extname(name)] ?? "text/plain",
    "cache-control": "no-store",
  });
  response.end(state == "trapping" ? trap + file : file);
});

await once(server.listen(0, "127.0.0.1"), "listening");
const origin = `http://127.0.0.1:${server.address().port}`;
const home = origin + folder;

const profile = await mkdtemp(join(tmpdir(), "town-"));
const flags = ["--headless", "--remote-debugging-pipe", `--user-data-dir=${profile}`];
if (process.env.STET_NO_BROWSER_SANDBOX) flags.push("--no-sandbox");
const chromium = spawn(process.env.CHROME_PATH ?? "chromium", flags, {
  stdio: ["ignore", "ignore", "ignore", "pipe", "pipe"],
  timeout: 300_000,
});
const exited = once(chromium, "exit");

// Chromium's DevTools protocol is JSON, with a zero byte after each message.
const awaited = new Map();
let unread = "";
chromium.stdio[4].setEncoding("utf8").on("data", (text) => {
  const messages = (unread + text).split("\0");
  unread = messages.pop();
  for (const message of messages.map((it) => JSON.parse(it))) awaited.get(message.id)?.(message);
});

async function send(method, params = {}, sessionId) {
  const id = awaited.size + 1;
  const reply = new Promise((resolve) => awaited.set(id, resolve));
  chromium.stdio[3].write(JSON.stringify({ id, method, params, sessionId }) + "\0");
  return Promise.race([reply, exited.then(() => assert.fail("Chromium has stopped"))]);
}

// Opens the address in a browser of its own, with nothing saved.
async function open(url) {
  const { browserContextId } = (await send("Target.createBrowserContext")).result;
  const permissions = ["clipboardReadWrite", "clipboardSanitizedWrite"];
  await send("Browser.grantPermissions", { browserContextId, origin, permissions });
  const { targetId } = (await send("Target.createTarget", { url, browserContextId })).result;
  const { sessionId } = (await send("Target.attachToTarget", { targetId, flatten: true })).result;
  await send("Emulation.setFocusEmulationEnabled", { enabled: true }, sessionId);

  // Waits for the expression to have this value. It has none while the page is loading.
  async function expect(expression, wanted) {
    const params = { expression, returnByValue: true, awaitPromise: true, userGesture: true };
    for (const deadline = Date.now() + 45_000; ; await sleep(50)) {
      const found = (await send("Runtime.evaluate", params, sessionId)).result?.result.value;
      if (found === wanted || Date.now() > deadline) return assert.equal(found, wanted);
    }
  }

  return {
    expect,
    reload: () => expect("window.stale = true; location.reload(); true", true)
      .then(() => expect("window.stale ?? false", false)),
    click: (label) => expect(
      `[...document.querySelectorAll("button, [role=menuitem]")]
        .find((it) => it.textContent.trim() == "${label}").click(); true`,
      true,
    ),
  };
}

const figures = `[...document.querySelectorAll(".figures dd")].map((it) => it.textContent).join(" ")`;
const prompt = `document.querySelector(".prompt").textContent`;
const failure = "This town couldn't be grown. Try Regrow, or reload the page.";

// River bend, as the first release saved it.
const design = (await readFile("site/src/golden/towns.txt", "utf8")).split("\n")[3];
const link = `${home}#town=${Buffer.from(design).toString("base64url")}`;

const tests = {
  async "a link opens from a subfolder, and the page and its next link stay there"() {
    const tab = await open(link);
    await tab.expect(figures, "118 1,396 17 6");
    await tab.expect("location.href", home);
    await tab.reload();
    await tab.expect(figures, "118 1,396 17 6");
    await tab.click("Share");
    await tab.click("Copy a link to this town");
    await tab.expect("navigator.clipboard.readText()", link);
  },

  async "if the worker can't be loaded, the page says so, and Regrow tries again"() {
    fault = "missing";
    const tab = await open(home);
    await tab.expect(prompt, failure);
    await tab.expect(figures, "");
    fault = null;
    await tab.click("Regrow");
    await tab.expect(`document.querySelectorAll("path.lot").length`, 1);
    await tab.expect(prompt, "");
  },

  async "if a growth panics, the page says so, and a reload grows the same town"() {
    fault = "trapping";
    const tab = await open(link);
    await tab.expect(prompt, failure);
    await tab.expect(figures, "");
    fault = null;
    await tab.reload();
    await tab.expect(figures, "118 1,396 17 6");
    await tab.expect(prompt, "");
  },
};

try {
  for (const [title, test] of Object.entries(tests)) {
    console.log(title);
    await test();
  }
} finally {
  chromium.kill();
  await exited;
  server.close();
  server.closeAllConnections();
  await rm(profile, { recursive: true, force: true, maxRetries: 10 });
}
