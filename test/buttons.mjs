#!/usr/bin/env node
// Clicks the pictures with each of the mouse's buttons. A page test's mouse has no middle one.
import assert from "node:assert/strict";
import { withTab } from "./support/chromium.mjs";
import { playerOf } from "./support/player.mjs";

// These are in pixels, for a market of 8 by 6 in a window of 960x600. Each is also clicked with the
// left button, to show that it's the tile that it's taken for.
const column5Row3 = { x: 431, y: 296 };
const column1Row3 = { x: 93, y: 296 };
const column1Row1 = { x: 93, y: 127 };

await withTab(async (tell, site) => {
  const { ask, text, expectText, resize, strike, click, press, startCopy } = playerOf(tell);

  async function expectGame(column, count) {
    await expectText(".tally dd", count);
    const whereabouts = await ask(() => document.querySelector("#scene").ariaLabel);
    assert.equal(whereabouts, `The crab is at column ${column}, row 3, facing up.`);
    assert.equal(await text(".notice"), "");
  }

  await resize(960, 600);
  await tell("Page.navigate", { url: site });
  await expectGame(1, "0");
  for (const step of [
    () => click(column5Row3, "right"),
    () => click(column5Row3, "middle"),
    () => click(column1Row3),
    () => strike("1", { code: "Digit1" }),
  ]) {
    await step();
    await expectGame(1, "0");
  }
  await click(column5Row3);
  await expectGame(5, "1");
  await click(column1Row3);
  await expectGame(1, "0");

  await startCopy(6);
  await press("Awning");
  const before = await text(".in-words");
  for (const button of ["right", "middle"]) {
    await click(column1Row1, button);
    assert.equal(await text(".in-words"), before);
  }
  await click(column1Row1);
  await expectText(".announcement", "Placed an awning at column 1, row 1.");
});
