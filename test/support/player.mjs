// Ways to use and read the page, for the scripts. `tell` sends a command to the tab.
import assert from "node:assert/strict";
import { setTimeout as sleep } from "node:timers/promises";

// Waits until `look` gives what's expected.
export async function eventually(look, expected, message, { withinMs = 30_000, everyMs = 100 } = {}) {
  const deadline = Date.now() + withinMs;
  let seen;
  while ((seen = await look()) !== expected && Date.now() < deadline) await sleep(everyMs);
  assert.equal(seen, expected, message);
}

export function playerOf(tell) {
  // Runs a function in the page.
  async function ask(code, ...values) {
    const expression = `(${code})(...${JSON.stringify(values)})`;
    const answer = await tell("Runtime.evaluate", { expression, returnByValue: true, awaitPromise: true });
    assert.equal(answer?.exceptionDetails?.exception.description, undefined);
    return answer?.result.value;
  }

  const text = (selector) => ask((selector) => document.querySelector(selector)?.textContent, selector);
  const expectText = (selector, expected) => eventually(() => text(selector), expected);

  const nextFrame = () => ask(() => new Promise((resolve) => requestAnimationFrame(() => setTimeout(resolve))));

  const resize = (width, height) =>
    tell("Emulation.setDeviceMetricsOverride", { width, height, deviceScaleFactor: 1, mobile: false });

  // `key` is what's typed, and `code` is its place on the keyboard.
  async function strike(key, { code, modifiers } = {}) {
    const enter = key === "Enter" ? { text: "\r", windowsVirtualKeyCode: 13 } : {};
    await tell("Input.dispatchKeyEvent", { type: "keyDown", key, code, modifiers, ...enter });
    await tell("Input.dispatchKeyEvent", { type: "keyUp", key, code, modifiers });
  }

  // Clicks a point of the window, and waits until the page has been drawn again.
  async function click({ x, y }, button = "left") {
    for (const type of ["mousePressed", "mouseReleased"]) {
      await tell("Input.dispatchMouseEvent", { type, x, y, button, clickCount: 1 });
    }
    await nextFrame();
  }

  // Presses the button that has this label, or this name on it.
  async function press(label) {
    const tryToPress = (label) => {
      const nameOf = (button) => button.ariaLabel ?? (button.querySelector(".name") ?? button).textContent;
      const found = [...document.querySelectorAll("button")].find((button) => nameOf(button) === label);
      found?.click();
      return found !== undefined;
    };
    await eventually(() => ask(tryToPress, label), true, `there's no button called ${label}`);
  }

  // Opens the workshop on a copy of one of the twenty.
  async function startCopy(number) {
    await press("Markets");
    await press("Workshop: build a market");
    await ask((number) => {
      const source = document.querySelector("select");
      source.value = number;
      for (const type of ["input", "change"]) source.dispatchEvent(new Event(type, { bubbles: true }));
    }, number);
    await press("Start building");
  }

  return { ask, text, expectText, nextFrame, resize, strike, click, press, startCopy };
}
