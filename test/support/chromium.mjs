// Drives the built site in a Chromium of its own, for what a page test can't do to a browser.
import { spawn } from "node:child_process";
import fs from "node:fs";
import http from "node:http";
import os from "node:os";
import path from "node:path";

const types = { ".html": "text/html", ".js": "text/javascript", ".css": "text/css" };

function serve(request, response) {
  const file = path.join(process.env.SITE, request.url === "/" ? "index.html" : request.url);
  if (!fs.existsSync(file)) return response.writeHead(404).end();
  response.writeHead(200, { "content-type": types[path.extname(file)] ?? "image/svg+xml" });
  response.end(fs.readFileSync(file));
}

// Gives `steps` the site's address, and a function that sends a DevTools command.
export async function withChromium(steps) {
  const server = http.createServer(serve);
  await new Promise(done => server.listen(process.env.PORT, "127.0.0.1", done));
  const profile = fs.mkdtempSync(path.join(os.tmpdir(), "pool-"));
  const chromium = spawn(
    process.env.CHROME ?? process.env.CHROME_PATH ?? "chromium",
    [
      "--headless", "--no-sandbox", "--remote-debugging-pipe", `--user-data-dir=${profile}`,
      "--disable-gpu-process-crash-limit",
    ],
    { stdio: ["ignore", "ignore", "ignore", "pipe", "pipe"], timeout: 300_000 },
  );
  const closed = new Promise(done => chromium.on("close", done));

  const waiting = [];
  let unread = "";
  chromium.stdio[4].setEncoding("utf8").on("data", text => {
    const messages = (unread + text).split("\0");
    unread = messages.pop();
    for (const message of messages.map(it => JSON.parse(it))) waiting[message.id]?.(message);
  });

  async function send(method, params, sessionId) {
    const answer = new Promise(done => {
      const id = waiting.push(done) - 1;
      chromium.stdio[3].write(`${JSON.stringify({ id, method, params, sessionId })}\0`);
    });
    const reply = await Promise.race([answer, closed.then(() => ({ error: "Chromium has gone" }))]);
    if (reply.error) throw new Error(`${method}: ${JSON.stringify(reply.error)}`);
    return reply.result;
  }

  try {
    await steps(`http://127.0.0.1:${server.address().port}/`, send);
  } finally {
    await send("Browser.close").catch(() => chromium.kill());
    await closed;
    server.close();
    fs.rmSync(profile, { recursive: true, force: true, maxRetries: 5 });
  }
}
