// Opens the built site in Chromium, for the settings that Stet's page tests can't give it.
import { spawn } from "node:child_process";
import { once } from "node:events";
import { mkdtemp, readFile, rm } from "node:fs/promises";
import { createServer } from "node:http";
import { tmpdir } from "node:os";
import { extname, join } from "node:path";

const timeLimit = 120_000;
const contentTypes = { ".html": "text/html", ".js": "text/javascript", ".svg": "image/svg+xml" };

async function serve(site) {
  const server = createServer(async (request, response) => {
    const file = join(site, request.url === "/" ? "index.html" : request.url);
    const body = await readFile(file).catch(() => null);
    response.writeHead(body ? 200 : 404, { "content-type": contentTypes[extname(file)] ?? "" });
    response.end(body);
  });
  await once(server.listen(0, "127.0.0.1"), "listening");
  return server;
}

// Gives a function that sends a command of the DevTools protocol, and waits for its result.
function connect(browser) {
  const waiting = [];
  let unread = "";
  browser.stdio[4].setEncoding("utf8").on("data", text => {
    const messages = (unread + text).split("\0");
    unread = messages.pop();
    for (const message of messages.map(it => JSON.parse(it))) waiting[message.id]?.(message);
  });

  return async (method, params, sessionId) => {
    const reply = await new Promise(resolve => {
      const id = waiting.push(resolve) - 1;
      browser.stdio[3].write(JSON.stringify({ id, method, params, sessionId }) + "\0");
    });
    if (reply.error) throw new Error(`${method}: ${reply.error.message}`);
    return reply.result;
  };
}

// Calls `use` with a function that sends commands to a tab, and with the site's address.
export async function withTab(use) {
  const server = await serve(process.env.SITE);
  const profile = await mkdtemp(join(tmpdir(), "dragon-"));
  const flags = ["--headless", "--remote-debugging-pipe", `--user-data-dir=${profile}`];

  // Chromium has no sandbox for root, and it only loads this site.
  if (process.getuid() === 0) flags.push("--no-sandbox");
  const browser = spawn(process.env.CHROME_PATH || "chromium", flags, {
    stdio: ["ignore", "ignore", "ignore", "pipe", "pipe"],
    timeout: timeLimit,
  });
  const send = connect(browser);
  const exited = once(browser, "exit").finally(() => server.close());
  try {
    const { targetId } = await send("Target.createTarget", { url: "about:blank" });
    const { sessionId } = await send("Target.attachToTarget", { targetId, flatten: true });
    const address = `http://127.0.0.1:${server.address().port}/`;
    await use((method, params) => send(method, params, sessionId), address);
  } finally {
    send("Browser.close");
    await exited;
    await rm(profile, { recursive: true, force: true, maxRetries: 5 });
  }
}
