#!/usr/bin/env node
// Crashes Chromium's GPU process, which wipes every canvas, and sees that the pictures come back. A
// page test's tab can't lose a 2D canvas.
import assert from "node:assert/strict";
import { withTab } from "./support/chromium.mjs";
import { eventually, playerOf } from "./support/player.mjs";

// These keep the canvases on a GPU that's drawn in software, however often it crashes.
const flags = [
  "--enable-gpu",
  "--use-gl=angle",
  "--use-angle=swiftshader",
  "--enable-unsafe-swiftshader",
  "--ignore-gpu-blocklist",
  "--enable-gpu-rasterization",
  "--disable-gpu-process-crash-limit",
];

await withTab(async (tell, site) => {
  const { ask, expectText, strike, press, startCopy } = playerOf(tell);

  // It reads a copy, since Chromium takes a canvas off the GPU if it's read.
  const countPainted = () =>
    ask(() => {
      return [...document.querySelectorAll("canvas")].filter((canvas) => {
        const pen = new OffscreenCanvas(64, 64).getContext("2d");
        pen.drawImage(canvas, 0, 0, 64, 64);
        return pen.getImageData(0, 0, 64, 64).data.some((byte) => byte > 0);
      }).length;
    });

  async function resetGraphics(canvases) {
    await eventually(countPainted, canvases);
    await ask(() => {
      window.restored = new Set();
      document.addEventListener("contextrestored", (event) => restored.add(event.target), true);
    });
    await tell("Browser.crashGpuProcess");
    await eventually(() => ask(() => restored.size), canvases, "the canvases weren't all restored");
    await eventually(countPainted, canvases, "a picture stayed blank");
  }

  await tell("Emulation.setDeviceMetricsOverride", { width: 960, height: 600, deviceScaleFactor: 1, mobile: false });
  await tell("Emulation.setEmulatedMedia", { features: [{ name: "prefers-reduced-motion", value: "reduce" }] });
  await tell("Page.navigate", { url: site });
  await press("Markets");
  await press("Morning Rush");
  await strike("ArrowRight");
  await expectText(".tally dd", "1");
  await resetGraphics(2);
  assert.match(await ask(() => document.querySelector("#scene").ariaLabel), /column 5, row 2/);
  await expectText(".tally dd", "1");
  await press("Undo");
  await expectText(".tally dd", "0");

  // There are two canvases for the picture, and one for each of the thirteen tools.
  await startCopy(5);
  await press("Heavier crab");
  for (let resets = 0; resets < 2; resets++) await resetGraphics(15);
  await expectText(".weight b", "4½ lb");
  await press("Undo");
  await expectText(".weight b", "3½ lb");
}, flags);
