#!/usr/bin/env node
// Crashes Chromium's GPU process, which wipes every canvas, and sees that the pictures come back. A
// page test's tab can't lose a 2D canvas.
import assert from "node:assert/strict";
import { setTimeout as sleep } from "node:timers/promises";
import { withTab } from "./support/chromium.mjs";
import { eventually, playerOf } from "./support/player.mjs";

// These keep the canvases on a GPU that's drawn in software, however often it crashes.
const flags = [
  "--enable-gpu",
  "--use-gl=angle",
  "--use-angle=swiftshader",
  "--enable-unsafe-swiftshader",
  "--ignore-gpu-blocklist",
  "--enable-gpu-rasterization",
  "--disable-gpu-process-crash-limit",
];

await withTab(async (tell, site) => {
  const { ask, text, expectText, resize, strike, press, startCopy } = playerOf(tell);

  // A checksum of the pixels of every canvas on the page, which is 0 for a blank one. It reads
  // copies, since Chromium takes a canvas off the GPU if it's read.
  const checksums = () =>
    ask(() => {
      const checksum = (canvas) => {
        const pen = new OffscreenCanvas(canvas.width, canvas.height).getContext("2d");
        pen.drawImage(canvas, 0, 0);
        const pixels = new Uint32Array(pen.getImageData(0, 0, canvas.width, canvas.height).data.buffer);
        return pixels.reduce((sum, pixel) => (sum * 31 + pixel) % 1_000_000_007, 0);
      };
      return [...document.querySelectorAll("canvas")].map(checksum).join(" ");
    });

  async function checksumsOncePainted() {
    let last;
    await eventually(async () => {
      const earlier = await checksums();
      await sleep(500);
      last = await checksums();
      return last === earlier && !last.split(" ").includes("0");
    }, true, "the pictures were never all painted and still");
    return last;
  }

  // Afterward every canvas has to have just the pixels that it had.
  async function resetGraphics(canvases) {
    const before = await checksumsOncePainted();
    await ask(() => {
      window.restored = new Set();
      document.addEventListener("contextrestored", (event) => restored.add(event.target), true);
    });
    await tell("Browser.crashGpuProcess");
    await eventually(() => ask(() => restored.size), canvases, "the canvases weren't all restored");
    await eventually(checksums, before, "a picture didn't come back as it was");
  }

  // With reduced motion, the waves and the gulls hold still.
  await resize(960, 600);
  await tell("Emulation.setEmulatedMedia", { features: [{ name: "prefers-reduced-motion", value: "reduce" }] });
  await tell("Page.navigate", { url: site });
  await press("Markets");
  await press("Morning Rush");
  await strike("ArrowRight");
  await expectText(".tally dd", "1");
  await resetGraphics(2);
  assert.match(await ask(() => document.querySelector("#scene").ariaLabel), /column 5, row 2/);
  await expectText(".tally dd", "1");
  await press("Undo");
  await expectText(".tally dd", "0");

  // There are two canvases for the picture, and one for each of the thirteen tools.
  await startCopy(5);
  await press("Heavier crab");
  for (let resets = 0; resets < 2; resets++) await resetGraphics(15);
  await expectText(".weight b", "4½ lb");
  await press("Undo");
  await expectText(".weight b", "3½ lb");

  // A tray is half laid, and then the screen is a phone's, and then a dialog is open over a hint.
  for (const key of ["t", "Enter", "ArrowRight"]) await strike(key);
  await resetGraphics(15);
  await resize(360, 640);
  await resetGraphics(15);
  await press("Play");
  await press("Hint");
  await eventually(async () => (await text(".notice")).startsWith("Hint:"), true);
  await press("How to play");
  await resetGraphics(2);
}, flags);
