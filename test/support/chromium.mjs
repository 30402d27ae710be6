// What the scripts share, for driving the built site in Chromium.
import assert from "node:assert/strict";
import { spawn } from "node:child_process";
import { once } from "node:events";
import { mkdtempSync, readFileSync, rmSync, statSync } from "node:fs";
import { createServer } from "node:http";
import { tmpdir } from "node:os";
import { extname, join } from "node:path";
import { setTimeout as sleep } from "node:timers/promises";

const patienceMs = 30_000;
const types = {
  ".html": "text/html; charset=utf-8",
  ".js": "text/javascript",
  ".json": "application/json",
  ".png": "image/png",
  ".svg": "image/svg+xml",
};

// Serves the built site while `steps` runs, and then clears up. Each `withTab` starts a new Chromium,
// and those that name the same profile share what's saved.
export async function withSite(steps) {
  const server = await serve(process.env.SITE);
  const origin = `http://127.0.0.1:${server.address().port}`;
  const profiles = mkdtempSync(join(tmpdir(), "words-"));
  const stopServing = () => server.close().closeAllConnections();
  try {
    await steps({
      stopServing,
      withTab: (tabSteps, profile = "phone") => withTab(join(profiles, profile), origin, tabSteps),
    });
  } finally {
    stopServing();
    rmSync(profiles, { recursive: true, force: true, maxRetries: 5 });
  }
}

// Answers unknown paths with index.html, as README.md asks of a host. `no-store` keeps the browser's
// own cache from standing in for the service worker.
async function serve(folder) {
  const server = createServer((request, response) => {
    const asked = join(folder, new URL(request.url, "http://site").pathname);
    const isFile = statSync(asked, { throwIfNoEntry: false })?.isFile();
    const file = isFile ? asked : join(folder, "index.html");
    const type = types[extname(file)] ?? "text/plain";
    response.writeHead(200, { "content-type": type, "cache-control": "no-store" });
    response.end(readFileSync(file));
  });
  await once(server.listen(0, "127.0.0.1"), "listening");
  return server;
}

// Runs `steps` on a tab of a new Chromium, which it talks to by the DevTools protocol.
async function withTab(profile, origin, steps) {
  const flags = ["--headless", "--remote-debugging-pipe", `--user-data-dir=${profile}`];
  if (process.env.STET_NO_BROWSER_SANDBOX) flags.push("--no-sandbox");
  const chromium = spawn(process.env.CHROME_PATH || "chromium", flags, {
    stdio: ["ignore", "ignore", "ignore", "pipe", "pipe"],
    timeout: 4 * patienceMs,
  });
  await once(chromium, "spawn");
  const exited = once(chromium, "exit");

  const waiting = new Map();
  let lastId = 0, unread = "";
  chromium.stdio[4].setEncoding("utf8").on("data", (chunk) => {
    const messages = (unread + chunk).split("\0");
    unread = messages.pop();
    for (const message of messages.map((text) => JSON.parse(text))) waiting.get(message.id)?.(message);
  });
  const send = (method, params, sessionId) => {
    chromium.stdio[3].write(JSON.stringify({ id: ++lastId, method, params, sessionId }) + "\0");
    const reply = new Promise((resolve) => waiting.set(lastId, resolve));
    return Promise.race([reply, exited.then(() => assert.fail(`Chromium ended during ${method}`))]);
  };

  try {
    const { targetId } = (await send("Target.createTarget", { url: "about:blank" })).result;
    const { sessionId } = (await send("Target.attachToTarget", { targetId, flatten: true })).result;
    const evaluate = async (expression) => {
      const reply = await send("Runtime.evaluate", { expression, awaitPromise: true }, sessionId);
      return reply.result?.exceptionDetails ? undefined : reply.result?.result.value;
    };

    // The page may still be loading, so this tries again if the expression throws or isn't true.
    const until = async (expression) => {
      const deadline = Date.now() + patienceMs;
      while (await evaluate(expression) !== true) {
        if (Date.now() > deadline) {
          assert.fail(`Never true: ${expression}\nThe page shows: ${await evaluate("document.body.innerText")}`);
        }
        await sleep(50);
      }
    };

    const find = (selector) => `document.querySelector(${JSON.stringify(selector)})`;
    await steps({
      evaluate,
      until,
      beforeEachLoad: async (source) => {
        await send("Page.enable", {}, sessionId);
        await send("Page.addScriptToEvaluateOnNewDocument", { source }, sessionId);
      },
      resize: (width, height) =>
        send("Emulation.setDeviceMetricsOverride", { width, height, deviceScaleFactor: 1, mobile: true }, sessionId),
      visit: async (path) => {
        const reply = await send("Page.navigate", { url: origin + path }, sessionId);
        assert.equal(reply.result.errorText, undefined, `${path} didn't open`);
      },
      shows: (selector, text) => until(`${find(selector)}.textContent === ${JSON.stringify(text)}`),
      click: (selector) => until(`${find(selector)}.click(), true`),
      type: async (selector, text) => {
        await until(`${find(selector)}.focus(), true`);
        await send("Input.insertText", { text }, sessionId);
      },
      // Gives My words a file that holds `copy`, and doesn't wait for it to be read.
      openCopy: (copy) =>
        until(`{
          const field = ${find("input[type=file]")}, chosen = new DataTransfer();
          chosen.items.add(new File([${JSON.stringify(JSON.stringify(copy))}], "copy.json"));
          field.files = chosen.files;
          field.dispatchEvent(new Event("change", { bubbles: true }));
        }`),
    });
  } finally {
    send("Browser.close").catch(() => {});
    await exited;
  }
}
