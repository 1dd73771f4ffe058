#!/usr/bin/env node
// Listens to the built site's live regions, as a screen reader does. A page test can only read what
// they hold, which is the same whether or not it was said again.
import assert from "node:assert/strict";
import { withTab } from "./support/chromium.mjs";
import { eventually, playerOf } from "./support/player.mjs";

// This runs in the page. A region is read out when something is put in it, and an alert also when
// it appears. The verdict and the tool's advice are left out, since they aren't answers to a press.
function listen() {
  const live = ":is([role=status], [role=alert], [aria-live]):not(.finding, .advice)";
  window.heard = [];
  new MutationObserver((changes) => {
    const regions = new Set();
    for (const { type, target, addedNodes } of changes) {
      if (type === "characterData") regions.add(target.parentElement?.closest(live));
      for (const node of addedNodes) {
        regions.add(target.closest?.(live));
        regions.add(node.closest?.("[role=alert]") ?? node.querySelector?.("[role=alert]"));
      }
    }
    for (const region of regions) if (region?.textContent) heard.push(region.textContent);
  }).observe(document, { subtree: true, childList: true, characterData: true });
}

await withTab(async (tell, site) => {
  const { ask, text, expectText, nextFrame, resize, strike, click, press, startCopy } = playerOf(tell);

  // What's announced in answer to a step.
  async function hear(step) {
    await ask(() => (heard = []));
    await step();
    await eventually(() => ask(() => document.querySelector("[aria-busy=true]") === null), true);
    await nextFrame();
    return ask(() => heard);
  }

  await resize(960, 600);
  await tell("Page.enable");
  await tell("Page.addScriptToEvaluateOnNewDocument", { source: `(${listen})()` });
  await tell("Page.navigate", { url: site });
  await expectText(".tally dd", "0");

  const emptyClaws = "There’s nothing in front of you to pinch.";
  const sideways = "A crab only walks sideways. To turn, twist round something heavy.";
  const hint = "Hint: Scuttle right 4 tiles.";
  for (const [key, answer] of [
    ["q", emptyClaws],
    ["e", emptyClaws],
    ["ArrowUp", sideways],
    ["ArrowDown", sideways],
    ["h", hint],
    ["h", hint],
  ]) {
    assert.deepEqual(await hear(() => strike(key)), [answer], key);
  }
  await expectText(".tally dd", "0");

  await startCopy(6);
  for (let presses = 0; presses < 2; presses++) await press("Lighter crab");
  await expectText(".weight b", "1½ lb");
  for (let presses = 0; presses < 3; presses++) {
    assert.deepEqual(await hear(() => press("Lighter crab")), ["The crab has to start at 1½ to 9½ lb."]);
  }

  // Each of these steps is answered. It has to be heard once, also when the step is taken again.
  async function expectAnswers(label, step) {
    for (let times = 0; times < 2; times++) {
      const heard = await hear(step);
      const answer = (await text(".notice")) || (await text(".announcement"));
      assert.deepEqual(heard, [answer], label);
      if (await text(".escape")) await strike("z");
    }
  }

  let seed = 1;
  const pick = (choices) => choices[(seed = (seed * 48271) % 2147483647) % choices.length];
  const arrows = ["ArrowLeft", "ArrowRight", "ArrowUp", "ArrowDown"];

  // This leaves out the harbor steps, since putting them where they are is neither an edit nor a refusal.
  for (let steps = 0; steps < 60; steps++) {
    await strike(pick([..."anfckxurbpth"]));
    const key = pick([...arrows, "Enter", "Enter", "Enter", "Delete"]);
    await expectAnswers(`${key} in the workshop`, () => strike(key));
  }

  for (const name of ["Table Service", "Temptation", "Let It Go"]) {
    await press("Markets");
    await press(name);
    for (let steps = 0; steps < 20; steps++) {
      const key = pick([...arrows, "q", "e", "h"]);
      await expectAnswers(`${key} in ${name}`, () => strike(key));
    }
  }

  // This is the counter at column 1, row 0, which is never to the crab's side.
  await press("Markets");
  await press("Out of the Basket");
  await expectAnswers("a click on the picture", () => click({ x: 90, y: 30 }));

  async function expectRefusals(refusal, step) {
    for (let times = 0; times < 2; times++) assert.deepEqual(await hear(step), [refusal]);
  }

  async function typeName(field, name) {
    await ask((field) => document.querySelector(field).select(), field);
    await tell("Input.insertText", { text: name });
  }

  const badName = "A name has 1 to 30 characters.";
  const longName = "x".repeat(31);
  for (const opener of ["Workshop: build a market", "Rename Two Crates"]) {
    await press("Markets");
    await press(opener);
    await typeName("dialog input", longName);
    await expectRefusals(badName, () => strike("Enter"));
    await press("Cancel");
  }

  // In the workshop a name is refused as it's typed, and again as the old one is put back.
  await press("Edit Two Crates");
  for (let times = 0; times < 2; times++) {
    assert.deepEqual(await hear(() => typeName(".drawing-board input", longName)), [badName]);
    assert.deepEqual(await hear(() => strike("Enter")), [badName]);
  }

  await expectRefusals("This link added nothing. It’s damaged or cut off.", async () => {
    await tell("Page.navigate", { url: `${site}#mark` });
    await eventually(() => ask(() => location.hash), "");
  });
});
