#!/usr/bin/env node
// Serves the built site from a subfolder, and opens it in Chromium. A page test can't do this, since
// its site is always at the top of its host, and it has no real worker to fail.
import assert from "node:assert/strict";
import { spawn } from "node:child_process";
import { once } from "node:events";
import { mkdtemp, readFile, rm } from "node:fs/promises";
import { createServer } from "node:http";
import { tmpdir } from "node:os";
import { extname, join } from "node:path";
import { setTimeout as sleep } from "node:timers/promises";

const folder = "/maps/town/";
const types = {
  ".html": "text/html",
  ".js": "text/javascript",
  ".svg": "image/svg+xml",
  ".wasm": "application/wasm",
};

// No design is known to fail. So this goes before the worker's script, and makes the growth trap.
// Stet numbers a Wasm module's exports, and x0 is `atlas_of`.
const trap = `{
  const real = Object.getOwnPropertyDescriptor(WebAssembly.Instance.prototype, "exports").get;
  const fail = () => { throw new WebAssembly.RuntimeError("unreachable"); };
  Object.defineProperty(WebAssembly.Instance.prototype, "exports", {
    get() {
      const all = Object.entries(real.call(this));
      return Object.fromEntries(all.map(([name, it]) => [name, name == "x0" ? fail : it]));
    },
  });
}`;

// What's wrong with the worker: "missing", "trapping" or nothing.
let fault = null;

// The latest download, which is served as poster.svg.
let poster = null;

const server = createServer(async (request, response) => {
  const path = new URL(request.url, "http://site").pathname;
  const name = path.slice(folder.length) || "index.html";
  const file =
    name == "poster.svg" ? poster : await readFile(join(process.env.SITE, name)).catch(() => null);
  const state = /worker/.test(name) ? fault : null;
  if (!path.startsWith(folder) || !file || state == "missing") return response.writeHead(404).end();

  response.writeHead(200, {
    "content-type": types[extname(name)] ?? "text/plain",
    "cache-control": "no-store",
  });
  response.end(state == "trapping" ? trap + file : file);
});

await once(server.listen(0, "127.0.0.1"), "listening");
const origin = `http://127.0.0.1:${server.address().port}`;
const home = origin + folder;

const profile = await mkdtemp(join(tmpdir(), "town-"));
const flags = ["--headless", "--remote-debugging-pipe", `--user-data-dir=${profile}`];
if (process.env.STET_NO_BROWSER_SANDBOX) flags.push("--no-sandbox");
const chromium = spawn(process.env.CHROME_PATH ?? "chromium", flags, {
  stdio: ["ignore", "ignore", "ignore", "pipe", "pipe"],
  timeout: 300_000,
});
const exited = once(chromium, "exit");

// Chromium's DevTools protocol is JSON, with a zero byte after each message.
const awaited = new Map();
let unread = "";
chromium.stdio[4].setEncoding("utf8").on("data", (text) => {
  const messages = (unread + text).split("\0");
  unread = messages.pop();
  for (const message of messages.map((it) => JSON.parse(it))) awaited.get(message.id)?.(message);
});

async function send(method, params = {}, sessionId) {
  const id = awaited.size + 1;
  const reply = new Promise((resolve) => awaited.set(id, resolve));
  chromium.stdio[3].write(JSON.stringify({ id, method, params, sessionId }) + "\0");
  return Promise.race([reply, exited.then(() => assert.fail("Chromium has stopped"))]);
}

// Opens the address in a browser of its own, with nothing saved.
async function open(url) {
  const { browserContextId } = (await send("Target.createBrowserContext")).result;
  const permissions = ["clipboardReadWrite", "clipboardSanitizedWrite"];
  await send("Browser.grantPermissions", { browserContextId, origin, permissions });
  await send("Browser.setDownloadBehavior", { browserContextId, behavior: "deny" });
  const { targetId } = (await send("Target.createTarget", { url, browserContextId })).result;
  const { sessionId } = (await send("Target.attachToTarget", { targetId, flatten: true })).result;
  await send("Emulation.setFocusEmulationEnabled", { enabled: true }, sessionId);

  async function read(expression) {
    const params = { expression, returnByValue: true, awaitPromise: true, userGesture: true };
    return (await send("Runtime.evaluate", params, sessionId)).result?.result.value;
  }

  // Waits for the expression to have this value. It has none while the page is loading.
  async function expect(expression, wanted) {
    for (const deadline = Date.now() + 45_000; ; await sleep(50)) {
      const found = await read(expression);
      if (found === wanted || Date.now() > deadline) return assert.equal(found, wanted);
    }
  }

  return {
    read,
    expect,
    reload: () => expect("window.stale = true; location.reload(); true", true)
      .then(() => expect("window.stale ?? false", false)),
    click: (label) => expect(
      `[...document.querySelectorAll("button, [role=menuitem]")]
        .find((it) => it.textContent.trim() == "${label}").click(); true`,
      true,
    ),
  };
}

const figures = `[...document.querySelectorAll(".figures dd")].map((it) => it.textContent).join(" ")`;
const prompt = `document.querySelector(".prompt").textContent`;
const failure = "This town couldn't be grown. Try Regrow, or reload the page.";

// River bend, as the first release saved it.
const design = (await readFile("site/src/golden/towns.txt", "utf8")).split("\n")[3];
const link = `${home}#town=${Buffer.from(design).toString("base64url")}`;

function linkWith(names) {
  const town = JSON.stringify({ ...JSON.parse(design), names });
  return `${home}#town=${Buffer.from(town).toString("base64url")}`;
}

// Runs in the page, and presses these keys on the probe, all before the worker can answer. Gives
// what's then wished for.
function pressOnProbe(keys) {
  const probe = document.getElementById("probe");
  probe.focus();
  for (const key of keys) {
    const event = typeof key == "string" ? { key } : key;
    probe.dispatchEvent(new KeyboardEvent("keydown", { ...event, bubbles: true }));
  }

  const { choices = [] } = JSON.parse(localStorage.getItem("design") ?? "{}");
  return choices.map((it) => it.wish).join(" ");
}

const pressing = (...keys) => `(${pressOnProbe})(${JSON.stringify(keys)})`;
const says = (text) => `document.body.textContent.includes(${JSON.stringify(text)})`;

// Runs in the page, and leaves no room for even a short key.
function fillStorage() {
  for (let size = 1 << 22, count = 0; size >= 1; ) {
    try {
      localStorage.setItem(`filler ${count}`, "x".repeat(size));
      count += 1;
    } catch {
      size >>= 1;
    }
  }
}

const allStored = `Object.entries(localStorage).map(([key, it]) => key + it.slice(0, 999)).sort().join()`;

// Runs in the tab that has opened a downloaded file, and measures its lettering.
function faultsOfPoster() {
  if (document.querySelector("parsererror")) return "it isn't XML";

  const svg = document.documentElement;
  const all = (selector) => [...svg.querySelectorAll(selector)];
  const entries = all(".entry_name, .entry_square, .index_heading").map((it) => [it, it.getBBox()]);
  const paper = svg.viewBox.baseVal;
  const faults = [];
  for (const [entry, a] of entries) {
    const meets = ([other, b]) =>
      other != entry && a.x < b.x + b.width && b.x < a.x + a.width
        && a.y < b.y + b.height && b.y < a.y + a.height;
    const isOff = a.x + a.width > paper.x + paper.width || a.y + a.height > paper.y + paper.height;
    if (isOff || entries.some(meets)) faults.push(`${entry.textContent} has no room`);
  }

  // A letter that's beyond its path isn't drawn, and has no width.
  for (const caption of all(".own_caption")) {
    const ends = [0, caption.getNumberOfChars() - 1].map((i) => caption.getExtentOfChar(i));
    if (ends.some((it) => it.width == 0)) faults.push(`${caption.textContent} is cut short`);
  }

  for (const selector of [".own_caption", ".entry_name.own"]) {
    const texts = all(selector).map((it) => it.textContent);
    if (texts.length < 70 || !texts.includes(`Église <Row> & "Co"`)) faults.push(`too few ${selector}`);
  }

  return faults.join(", ");
}

const tests = {
  async "a link opens from a subfolder, and the page and its next link stay there"() {
    const tab = await open(link);
    await tab.expect(figures, "118 1,396 17 6");
    await tab.expect("location.href", home);
    await tab.reload();
    await tab.expect(figures, "118 1,396 17 6");
    await tab.click("Share");
    await tab.click("Copy a link to this town");
    await tab.expect("navigator.clipboard.readText()", link);
  },

  async "a download with the widest names opens, and no entry runs into another"() {
    const texts = ["W", "m", "Æ", "i", "Ж", "🏰", "@"].map((it) => it.repeat(30));
    texts.push(`Église <Row> & "Co"`, "Bell \u0007 \uffff ]]>");
    const names = Array.from({ length: 100 }, (_, i) => ({
      text: texts[i] ?? `${"W".repeat(27)}${i}`,
      anchor: {
        at: { x: 50_000 + 2200 * (i % 10), y: 30_000 + 2200 * Math.floor(i / 10) },
        sort: i > 9 && i % 3 == 0 ? { street: { x: 1, y: 0 } } : "lot",
      },
    }));
    const tab = await open(linkWith(names));
    await tab.expect(figures, "118 1,396 17 6");
    await tab.expect("URL.createObjectURL = (it) => (window.file = it, 'data:,'); true", true);
    await tab.click("Share");
    await tab.click("Download the plan and index");
    await tab.expect("window.file instanceof Blob", true);
    poster = await tab.read("window.file.text()");
    await (await open(`${home}poster.svg`)).expect(`(${faultsOfPoster})()`, "");
  },

  async "presses that come faster than the town grows each count, unless its streets are changing"() {
    const tab = await open(home);
    await tab.expect(figures, "99 1,700 9 4");
    const toLot = [...Array(40).fill("ArrowLeft"), ...Array(82).fill("ArrowDown")];
    assert.equal(await tab.read(pressing(...toLot, "p", "p")), "houses");
    assert.equal(await tab.read(pressing("p", { key: "p", repeat: true })), "park");
    await tab.expect(figures, "99 1,686 10 4");
    const undo = { key: "z", ctrlKey: true };
    assert.equal(await tab.read(pressing(undo, undo, undo, "p")), "park");
    assert.equal(await tab.read(pressing("n", "p")), "park");
    await tab.expect(says("The town is still growing. Try again once it's drawn."), true);
  },

  async "with the storage really full, a town is only replaced after a yes, until there's room"() {
    const tab = await open(home);
    await tab.expect(figures, "99 1,700 9 4");
    await tab.read(pressing("p"));
    await tab.expect(figures, "99 1,682 10 4");
    const stored = await tab.read(`(${fillStorage})(); ${allStored}`);

    // The link arrives while the menu's question is open.
    await tab.click("New town");
    await tab.click("Villages");
    await tab.expect(says("so it would be lost"), true);
    await tab.read(`location.href = "${link}"`);
    await sleep(500);
    await tab.click("Cancel");
    await tab.expect("location.href", home);
    await tab.expect(says("so it would be lost"), false);
    assert.equal(await tab.read(allStored), stored);
    assert.equal(await tab.read(figures), "99 1,682 10 4");

    await tab.read(`localStorage.removeItem("filler 0"); location.href = "${link}"`);
    await tab.expect(figures, "118 1,396 17 6");
    await tab.expect("JSON.parse(localStorage.shelf).towns[0].choices.length", 1);
  },

  async "if only Earlier towns can't be saved, the page asks, and doesn't list the lost town"() {
    const tab = await open(home);
    await tab.expect(figures, "99 1,700 9 4");
    await tab.read(pressing("p"));
    await tab.expect(figures, "99 1,682 10 4");
    await tab.read(`{
      const real = Storage.prototype.setItem;
      Storage.prototype.setItem = function (key, text) {
        if (key == "shelf") throw new DOMException("full", "QuotaExceededError");
        real.call(this, key, text);
      };
    }`);
    await tab.click("New town");
    await tab.click("River bend");
    await tab.click("Replace");
    await tab.expect(figures, "118 1,396 17 6");
    await tab.click("New town");
    await tab.expect(says("Blank sheet"), true);
    assert.equal(await tab.read(says("Earlier towns")), false);
  },

  async "if the worker can't be loaded, the page says so, and Regrow tries again"() {
    fault = "missing";
    const tab = await open(home);
    await tab.expect(prompt, failure);
    await tab.expect(figures, "");
    assert.equal(await tab.read(pressing("p")), "");
    await tab.expect(says("This town couldn't be grown, so it has no blocks."), true);
    fault = null;
    await tab.click("Regrow");
    await tab.expect(`document.querySelectorAll("path.lot").length`, 1);
    await tab.expect(prompt, "");
  },

  async "if a town can't be grown, its names wait"() {
    fault = "missing";
    const names = [{ text: "Inn", anchor: { at: { x: 60_000, y: 30_000 }, sort: "lot" } }];
    const tab = await open(linkWith(names));
    await tab.expect(prompt, failure);
    await tab.expect(`document.querySelector("[role=tab] .badge")?.textContent`, "1 waiting");
    fault = null;
  },

  async "if a growth panics, the page says so, and a reload grows the same town"() {
    fault = "trapping";
    const tab = await open(link);
    await tab.expect(prompt, failure);
    await tab.expect(figures, "");
    fault = null;
    await tab.reload();
    await tab.expect(figures, "118 1,396 17 6");
    await tab.expect(prompt, "");
  },
};

try {
  for (const [title, test] of Object.entries(tests)) {
    console.log(title);
    await test();
  }
} finally {
  chromium.kill();
  await exited;
  server.close();
  server.closeAllConnections();
  await rm(profile, { recursive: true, force: true, maxRetries: 10 });
}
