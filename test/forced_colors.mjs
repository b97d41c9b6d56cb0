#!/usr/bin/env node
// In a high-contrast theme, dark or light, the cloth has to look just as it does without one.
import assert from "node:assert/strict";
import { setTimeout as sleep } from "node:timers/promises";
import { withTab } from "./support/chromium.mjs";

// Each scene goes on from the last, on Hatchling no. 1. A step is a key, or a hole to press Enter
// on. The selector is what the steps have to bring up.
const scenes = [
  ["the front", "", ".hoop:not(.turned)"],
  ["the keyboard's mark", "f ArrowLeft", "#hole-C2:focus-visible"],
  ["a hint's circle", "h", ".hinted"],
  ["the needle's reach", "F1", ".diamond"],
  ["a sewn stitch", "F3", ".back .sewn"],
  ["a broken clue", "C4 C2", ".length.is-broken"],
  ["a wrong stitch", "h", ".mistake"],
  ["an early loop", "E5 E3", ".loop"],
  ["a cross", "c G7 I7 G7", ".chalking .ring-cross"],
];

await withTab(async (send, address) => {
  async function evaluate(expression) {
    const reply = await send("Runtime.evaluate", { expression, returnByValue: true });
    assert(!reply.exceptionDetails, `${expression} failed`);
    return reply.result.value;
  }

  async function waitFor(selector) {
    for (let tries = 0; !(await evaluate(`!!document.querySelector("${selector}")`)); tries++) {
      assert(tries < 400, `${selector} never showed`);
      await sleep(50);
    }
  }

  async function take(step) {
    const isHole = /^[A-I]\d$/.test(step);
    if (isHole) await evaluate(`document.getElementById("hole-${step}").focus()`);
    for (const type of ["keyDown", "keyUp"]) {
      await send("Input.dispatchKeyEvent", { type, key: isHole ? "Enter" : step });
    }
    await sleep(50);
  }

  // Motion is reduced, so that two pictures of one scene are alike.
  async function setColors(forced, scheme) {
    const features = [
      { name: "forced-colors", value: forced },
      { name: "prefers-color-scheme", value: scheme },
      { name: "prefers-reduced-motion", value: "reduce" },
    ];
    await send("Emulation.setEmulatedMedia", { features });
    assert(await evaluate(`matchMedia("(forced-colors: ${forced})").matches`));
  }

  // It leaves out the hoop's round corners, where the page shows.
  async function pictureOfCloth() {
    const hoop = await evaluate(`document.querySelector(".hoop").getBoundingClientRect().toJSON()`);
    const [inset, size] = [0.04 * hoop.width, 0.92 * hoop.width];
    const clip = { x: hoop.x + inset, y: hoop.y + inset, width: size, height: size, scale: 1 };
    return (await send("Page.captureScreenshot", { clip })).data;
  }

  const screen = { width: 1280, height: 800, deviceScaleFactor: 1, mobile: false };
  await send("Emulation.setDeviceMetricsOverride", screen);
  await setColors("none", "dark");
  await send("Page.navigate", { url: address });
  await waitFor(".hoop");

  const changed = [];
  for (const [scene, steps, selector] of scenes) {
    for (const step of steps.match(/\S+/g) ?? []) await take(step);
    await waitFor(selector);
    for (const scheme of ["dark", "light"]) {
      await setColors("none", scheme);
      const ordinary = await pictureOfCloth();
      await setColors("active", scheme);
      if ((await pictureOfCloth()) !== ordinary) changed.push(`${scene} (${scheme})`);
    }
  }

  assert(changed.length === 0, `Forced colors change the cloth: ${changed.join(", ")}`);
});
