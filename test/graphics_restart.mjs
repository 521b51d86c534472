#!/usr/bin/env node
// Crashes Chromium's graphics process, which wipes every canvas, and expects each picture back.
import assert from "node:assert/strict";
import fs from "node:fs";
import { setTimeout as sleep } from "node:timers/promises";
import { withChromium } from "./support/chromium.mjs";

const tended = fs.readFileSync("site/src/samples/before_remembering.json", "utf8");

await withChromium(async (address, send) => {
  const { targetId } = await send("Target.createTarget", { url: "about:blank" });
  const { sessionId } = await send("Target.attachToTarget", { targetId, flatten: true });
  const tab = (method, params) => send(method, params, sessionId);

  async function run(expression) {
    const reply = await tab("Runtime.evaluate", { expression, returnByValue: true, awaitPromise: true });
    assert.equal(reply.exceptionDetails, undefined);
    return reply.result.value;
  }

  async function soon(condition) {
    for (const end = Date.now() + 10_000; Date.now() < end; await sleep(100)) {
      if (await condition()) return;
    }
  }

  const frames = () => run(`(async () => {
    for (let i = 0; i < 3; i++) await new Promise(requestAnimationFrame);
  })()`);

  async function load() {
    await run("window.isOld = true");
    await tab("Page.navigate", { url: address });
    await soon(() => run(`!window.isOld && !!document.querySelector("#pool")`));
    await frames();
  }

  const click = name => run(`[...document.querySelectorAll("button")]
    .find(button => (button.ariaLabel ?? button.innerText.trim()) === "${name}").click()`);

  async function press(...keys) {
    await run(`document.querySelector("#pool").focus()`);
    for (const key of keys) {
      for (const type of ["keyDown", "keyUp"]) await tab("Input.dispatchKeyEvent", { type, key });
    }
  }

  const setMotion = value =>
    tab("Emulation.setEmulatedMedia", { features: [{ name: "prefers-reduced-motion", value }] });

  const resize = (width, height) =>
    tab("Emulation.setDeviceMetricsOverride", { width, height, deviceScaleFactor: 1, mobile: false });

  // A digest of each canvas on the page.
  async function pictures() {
    await frames();
    return run(`Promise.all([...document.querySelectorAll("canvas")].map(async canvas => {
      const digest = await crypto.subtle.digest("SHA-1", new TextEncoder().encode(canvas.toDataURL()));
      return (canvas.id || canvas.nextElementSibling.innerText) + " " + new Uint32Array(digest)[0];
    }))`);
  }

  // Returns once the page has lost its canvases, which is half a second before it has them again.
  async function crash() {
    await run(`void (window.loss = new Promise(done => addEventListener("contextlost", done, true)))`);
    await send("Browser.crashGpuProcess");
    await run("window.loss.then(() => true)");
  }

  async function expectPictures(expected, when) {
    await soon(async () => `${await pictures()}` === `${expected}`);
    assert.deepEqual(await pictures(), expected, `the pictures differ ${when}`);
  }

  const save = () => run("localStorage.pool");
  const stones = async () => JSON.parse(await save()).pool.stones.places;

  // This notes the canvases that aren't on the page, too.
  await tab("Page.enable");
  await tab("Page.addScriptToEvaluateOnNewDocument", {
    source: `window.canvases = new Set();
      const getContext = HTMLCanvasElement.prototype.getContext;
      HTMLCanvasElement.prototype.getContext = function (...options) {
        canvases.add(this);
        return getContext.apply(this, options);
      };`,
  });
  await resize(1000, 700);
  await setMotion("reduce");
  await load();
  await run(`localStorage.pool = ${JSON.stringify(tended)}`);
  await load();

  // The keys go to the corner, and carry the stone on 14 to 20.
  await press(...Array(12).fill("ArrowLeft"), ...Array(8).fill("ArrowUp"), "ArrowDown", "ArrowRight");
  await press("Enter", ...Array(6).fill("ArrowRight"), "Enter");
  await click("Without the star");
  const twin = await pictures();
  await click("Your pool");
  const [before, saved] = [await pictures(), await save()];
  assert.equal(before.length, 18);
  assert.deepEqual(await stones(), [20, 48, 35, 23, 39, 51]);

  await crash();
  await expectPictures(before, "after a restart");
  await click("Without the star");
  await expectPictures(twin, "in the twin");
  await click("Your pool");
  assert.equal(await save(), saved);
  assert.equal(await run(`document.querySelector(".date").innerText`), "Summer, year 1\nLow tide 4 of 6");
  await click("Undo");
  assert.deepEqual(await stones(), [14, 48, 35, 23, 39, 51]);

  // A browser may also take just some of the canvases. That can only be acted out.
  const wipe = which => run(`[...canvases].filter(canvas => ${which}).forEach(canvas => {
    canvas.dispatchEvent(new Event("contextlost"));
    canvas.getContext("2d").reset();
    canvas.dispatchEvent(new Event("contextrestored"));
  })`);

  const mishaps = {
    "a tide passes before they're restored": async () => {
      await crash();
      await click("Next season");
    },
    "the phone is turned before they're restored": async () => {
      await crash();
      await resize(844, 390);
    },
    "a pool is adopted before they're restored": async () => {
      await click("New pool");
      await crash();
      await click("Adopt it");
    },
    "they restart during a playback": async () => {
      await setMotion("no-preference");
      await click("Next season");
      await crash();
      await sleep(1000);
      await press("Escape");
      await setMotion("reduce");
    },
    "they restart while the tab is hidden": async () => {
      const other = await send("Target.createTarget", { url: "about:blank" });
      await soon(() => run("document.hidden"));
      await send("Browser.crashGpuProcess");
      await sleep(1500);
      await send("Target.closeTarget", other);
      await tab("Page.bringToFront");
    },
    "only the canvases off the page are lost": () => wipe("!canvas.isConnected"),
    "only those on the page are lost": () => wipe("canvas.isConnected"),
  };

  // Whatever has happened, once the browser can draw again each canvas shows just what a reload would.
  for (const [when, happen] of Object.entries(mishaps)) {
    await load();
    await happen();
    await sleep(1000);
    await soon(() => run(`[...document.querySelectorAll("canvas")]
      .every(canvas => !canvas.getContext("2d").isContextLost())`));
    await sleep(500);
    const shown = await pictures();
    assert.equal(await run(`document.querySelector(".alert")?.innerText`), undefined);
    await load();
    assert.deepEqual(shown, await pictures(), `the pictures differ when ${when}`);
  }
});
