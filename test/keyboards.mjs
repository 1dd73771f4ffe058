#!/usr/bin/env node
// Plays the built site on Russian, French, Greek and Hebrew keyboards. A page test's tab only has a
// US one, so this sends the keys to Chromium itself.
import { withTab } from "./support/chromium.mjs";
import { eventually, playerOf } from "./support/player.mjs";

await withTab(async (tell, site) => {
  const { ask, strike } = playerOf(tell);

  const game = () =>
    ask(() =>
      [".tally dd", "#scene", ".pan.load b", ".notice"]
        .map((selector) => document.querySelector(selector))
        .map((element) => element?.ariaLabel ?? element?.textContent)
        .join(" | "),
    );

  const expectGame = (count, place, load) =>
    eventually(game, [count, `The crab is at ${place}.`, load, ""].join(" | "));

  await tell("Page.enable");
  await tell("Page.addScriptToEvaluateOnNewDocument", {
    source: `localStorage["sideways.level"] = '"Two Crates"'`,
  });
  await tell("Page.navigate", { url: site });
  await expectGame(0, "column 1, row 3, facing up", "–");

  const ctrl = 2;
  const hooked = [2, "column 4, row 3, facing up", "4 lb"];
  const swung = [3, "column 5, row 2, facing left", "4 lb"];
  await strike("ArrowRight", { code: "ArrowRight" });
  await strike("ArrowRight", { code: "ArrowRight" });
  for (const [key, where, expected] of [
    ["&", { code: "Digit1" }, hooked],
    ["й", { code: "KeyQ" }, swung],
    ["я", { code: "KeyZ" }, hooked],
    ["a", { code: "KeyQ" }, hooked],
    ["q", { code: "KeyA" }, swung],
    ["я", { code: "KeyZ", modifiers: ctrl }, hooked],
  ]) {
    await strike(key, where);
    await expectGame(...expected);
  }

  await tell("Page.addScriptToEvaluateOnNewDocument", {
    source: "localStorage.clear(); sessionStorage.clear()",
  });
  await tell("Page.reload");
  await expectGame(0, "column 1, row 3, facing up", "–");
  for (let count = 0; count < 3; count++) await strike("ArrowRight", { code: "ArrowRight" });
  for (const punctuation of [";", "/"]) {
    await expectGame(1, "column 5, row 3, facing up", "5 lb");
    await strike(punctuation, { code: "KeyQ" });
    await expectGame(2, "column 6, row 2, facing left", "5 lb");
    await strike("z", { code: "KeyZ" });
  }
});
