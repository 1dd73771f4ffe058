#!/usr/bin/env node
// Listens to the built site's live regions, as a screen reader does. A page test can only read what
// they hold, which is the same whether or not it was said again.
import assert from "node:assert/strict";
import { withTab } from "./support/chromium.mjs";
import { eventually, playerOf } from "./support/player.mjs";

// This runs in the page. A region is read out when something is put in it, and an alert also when
// it appears. The verdict and the tool's advice are left out, since they aren't answers to a press.
function listen() {
  const live = ":is([role=status], [role=alert], [aria-live]):not(.finding, .advice)";
  window.heard = [];
  new MutationObserver((changes) => {
    const regions = new Set();
    for (const { type, target, addedNodes } of changes) {
      if (type === "characterData") regions.add(target.parentElement?.closest(live));
      for (const node of addedNodes) regions.add(node.matches?.("[role=alert]") ? node : target.closest?.(live));
    }
    for (const region of regions) if (region?.textContent) heard.push(region.textContent);
  }).observe(document, { subtree: true, childList: true, characterData: true });
}

await withTab(async (tell, site) => {
  const { ask, text, expectText, strike, press, startCopy } = playerOf(tell);

  // What's announced in answer to a step.
  async function hear(step) {
    await ask(() => (heard = []));
    await step();
    await eventually(() => ask(() => document.querySelector("[aria-busy=true]") === null), true);
    await ask(() => new Promise((resolve) => requestAnimationFrame(() => setTimeout(resolve))));
    return ask(() => heard);
  }

  await tell("Page.enable");
  await tell("Page.addScriptToEvaluateOnNewDocument", { source: `(${listen})()` });
  await tell("Page.navigate", { url: site });
  await expectText(".tally dd", "0");

  const emptyClaws = "There’s nothing in front of you to pinch.";
  const sideways = "A crab only walks sideways. To turn, twist round something heavy.";
  const hint = "Hint: Scuttle right 4 tiles.";
  for (const [key, answer] of [
    ["q", emptyClaws],
    ["e", emptyClaws],
    ["ArrowUp", sideways],
    ["ArrowDown", sideways],
    ["h", hint],
    ["h", hint],
  ]) {
    assert.deepEqual(await hear(() => strike(key)), [answer], key);
  }
  await expectText(".tally dd", "0");

  await startCopy(6);
  for (let presses = 0; presses < 2; presses++) await press("Lighter crab");
  await expectText(".weight b", "1½ lb");
  for (let presses = 0; presses < 3; presses++) {
    assert.deepEqual(await hear(() => press("Lighter crab")), ["The crab has to start at 1½ to 9½ lb."]);
  }
});
