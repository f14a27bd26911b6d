// Opens the built site in Chromium. Unlike a page test, this can set the browser's own font size.
import { spawn } from "node:child_process";
import { once } from "node:events";
import { mkdtempSync, rmSync } from "node:fs";
import { readFile } from "node:fs/promises";
import { createServer } from "node:http";
import { tmpdir } from "node:os";
import { extname, join } from "node:path";

const types = { ".html": "text/html", ".js": "text/javascript" };

// Calls `use` with a tab, and then stops the browser and the server.
export async function withTab(use) {
  const server = createServer(async (request, response) => {
    const path = join(process.env.SITE, request.url === "/" ? "index.html" : request.url);
    const body = await readFile(path).catch(() => null);
    response.writeHead(body ? 200 : 404, { "content-type": types[extname(path)] ?? "text/plain" });
    response.end(body);
  }).listen(0, "127.0.0.1");
  await once(server, "listening");

  const profile = mkdtempSync(join(tmpdir(), "cold-planet-"));
  const browser = spawn(
    process.env.CHROME ?? process.env.CHROME_PATH ?? "chromium",
    [
      "--headless",
      "--remote-debugging-pipe",
      "--force-prefers-reduced-motion",
      `--user-data-dir=${profile}`,
      // Chromium won't start its sandbox as root.
      ...(process.getuid?.() === 0 ? ["--no-sandbox"] : []),
    ],
    { stdio: ["ignore", "ignore", "ignore", "pipe", "pipe"], timeout: 900_000 },
  );

  const exited = once(browser, "exit");
  const send = connect(browser);
  try {
    const { targetId } = await send("Target.createTarget", { url: "about:blank" });
    const { sessionId } = await send("Target.attachToTarget", { targetId, flatten: true });
    const address = `http://127.0.0.1:${server.address().port}/`;
    await use(new Tab((method, params) => send(method, params, sessionId), address));
  } finally {
    send("Browser.close").catch(() => {});
    await exited;
    server.close();
    rmSync(profile, { recursive: true, force: true, maxRetries: 5 });
  }
}

// Returns a function that sends a command of the DevTools protocol, and waits for its answer.
function connect(browser) {
  const waiting = new Map();
  let unread = "", lastId = 0;
  browser.stdio[4].setEncoding("utf8").on("data", (chunk) => {
    const messages = (unread + chunk).split("\0");
    unread = messages.pop();
    for (const { id, result, error } of messages.map((text) => JSON.parse(text))) {
      if (error) waiting.get(id).reject(new Error(error.message));
      else waiting.get(id)?.resolve(result);
    }
  });

  return (method, params, sessionId) =>
    new Promise((resolve, reject) => {
      waiting.set(++lastId, { resolve, reject });
      browser.stdio[3].write(JSON.stringify({ id: lastId, method, params, sessionId }) + "\0");
    });
}

class Tab {
  constructor(send, address) {
    Object.assign(this, { send, address });
  }

  // Runs a function in the page.
  async run(code, ...values) {
    const { result, exceptionDetails } = await this.send("Runtime.evaluate", {
      expression: `(${code})(...${JSON.stringify(values)})`,
      awaitPromise: true,
      returnByValue: true,
    });
    if (exceptionDetails) throw new Error(exceptionDetails.exception.description);
    return result.value;
  }

  // Waits for something to be true in the page, which may be loading.
  async until(condition, ...values) {
    for (let tries = 0; tries < 3000; tries++) {
      if (await this.run(condition, ...values).catch(() => false)) return;
      await new Promise((resolve) => setTimeout(resolve, 20));
    }
    throw new Error(`This never came true: ${condition} of ${values}`);
  }

  async open(saved) {
    await this.send("Page.navigate", { url: `${this.address}licenses.txt` });
    await this.until(() => location.pathname === "/licenses.txt");
    await this.run((text) => {
      localStorage["cold-planet.campaign"] = text;
      localStorage["cold-planet.briefed"] = "true";
    }, saved);
    await this.send("Page.navigate", { url: this.address });
    await this.until(() => document.querySelector(".vault") !== null);
  }

  async setWindow({ font, width, height, isTouch = false }) {
    await this.send("Emulation.setTouchEmulationEnabled", { enabled: isTouch });
    await this.send("Page.setFontSizes", { fontSizes: { standard: font } });
    await this.send("Emulation.setDeviceMetricsOverride", {
      width,
      height,
      deviceScaleFactor: 1,
      mobile: false,
    });
    await this.until(
      (query) => matchMedia(query).matches,
      `(width: ${width}px) and (height: ${height}px) and (width < ${(width + 1) / font}em)
        and (width > ${(width - 1) / font}em)`,
    );
  }

  // Scrolls to an element, and clicks whatever is then on top, that far across it.
  async click(selector, across = 0.5) {
    const point = await this.run((selector, across) => {
      const element = document.querySelector(selector);
      element.scrollIntoView();
      const box = element.getBoundingClientRect();
      return { x: box.x + box.width * across, y: box.y + box.height / 2 };
    }, selector, across);
    for (const type of ["mousePressed", "mouseReleased"]) {
      await this.send("Input.dispatchMouseEvent", { type, ...point, button: "left", clickCount: 1 });
    }
    await this.run(() => new Promise(requestAnimationFrame));
  }

  text(selector) {
    return this.run((selector) => document.querySelector(selector).textContent, selector);
  }
}
