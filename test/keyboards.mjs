#!/usr/bin/env node
// Plays the built site on Russian, French, Greek and Hebrew keyboards. A page test's tab only has a
// US one, so this sends the keys to Chromium itself.
import assert from "node:assert/strict";
import { setTimeout as sleep } from "node:timers/promises";
import { withTab } from "./support/chromium.mjs";

await withTab(async (tell, site) => {
  async function expectGame(count, place, load) {
    const expected = [count, `The crab is at ${place}.`, load, ""].join(" | ");
    const expression = `[".tally dd", "#scene", ".pan.load b", ".notice"]
      .map((selector) => document.querySelector(selector))
      .map((element) => element?.ariaLabel ?? element?.textContent).join(" | ")`;
    let shown;
    for (let tries = 0; tries < 200 && shown !== expected; tries++) {
      await sleep(100);
      shown = (await tell("Runtime.evaluate", { expression }))?.result.value;
    }
    assert.equal(shown, expected);
  }

  async function strike(code, key, modifiers = 0) {
    for (const type of ["keyDown", "keyUp"]) {
      await tell("Input.dispatchKeyEvent", { type, code, key, modifiers });
    }
  }

  await tell("Page.enable");
  await tell("Page.addScriptToEvaluateOnNewDocument", {
    source: `localStorage["sideways.level"] = '"Two Crates"'`,
  });
  await tell("Page.navigate", { url: site });
  await expectGame(0, "column 1, row 3, facing up", "–");

  const ctrl = 2;
  const hooked = [2, "column 4, row 3, facing up", "4 lb"];
  const swung = [3, "column 5, row 2, facing left", "4 lb"];
  await strike("ArrowRight", "ArrowRight");
  await strike("ArrowRight", "ArrowRight");
  for (const [stroke, game] of [
    [["Digit1", "&"], hooked],
    [["KeyQ", "й"], swung],
    [["KeyZ", "я"], hooked],
    [["KeyQ", "a"], hooked],
    [["KeyA", "q"], swung],
    [["KeyZ", "я", ctrl], hooked],
  ]) {
    await strike(...stroke);
    await expectGame(...game);
  }

  await tell("Page.addScriptToEvaluateOnNewDocument", {
    source: "localStorage.clear(); sessionStorage.clear()",
  });
  await tell("Page.reload");
  await expectGame(0, "column 1, row 3, facing up", "–");
  for (let count = 0; count < 3; count++) await strike("ArrowRight", "ArrowRight");
  for (const punctuation of [";", "/"]) {
    await expectGame(1, "column 5, row 3, facing up", "5 lb");
    await strike("KeyQ", punctuation);
    await expectGame(2, "column 6, row 2, facing left", "5 lb");
    await strike("KeyZ", "z");
  }
});
