#!/usr/bin/env node
// Gives the built site its largest inputs, on a real clock, and prints how long each took.
import assert from "node:assert/strict";
import { withTab } from "./support/chromium.mjs";
import { eventually, playerOf } from "./support/player.mjs";

// A floor of 10 by 10, with ten things that all touch, and no way to the steps.
const tangle =
  "goersbgbNPa9UVn4AYLfMNlwSlRlbiB0aGluZ3OGZzavmQGdTtEj5Jj7YGpqwI9CwI9CwI9CwI9CwI9CwI9CwI9CwI9C" +
  "wI9CwI9CasCPQsD2RcD2RcD2RcD2RcD2RcD2RcD2RcD2RcCPQmrAj0LA9kXA9kXA9kXA9kXA9kXA9kXA9kXA9kXAj0Jq" +
  "wI9CwPZFwJcXwJcXwJcXwJcXwJcXwJcXwPZFwI9CasCPQsD2RcCXF8CXF8CXF8CXF8CXF8CXF8D2RcCPQmrAj0LA9kXA" +
  "lxfAlxfAlxfAlxfAlxfAlxfA9kXAj0JqwI9CwPZFwPZFwJcXwJcXwPZFwJcXwJcXwPZFwI9CasCPQsD2RcD2RcD2RcD2" +
  "RcD2RcD2RcD2RcD2RcCPQmrAj0LA9kXA9kXA9kXA9kXA9kXA9kXA9kXAj0LAj0JqwI9CwI9CwI9CwI9CwI9CwI9CwI9C" +
  "wI9CwI9CwI9Cgout-LIICaoC-BJQO6YCi634sgIDAwMEAwUDBgMHA8BSFKECi634sgIEwFsCoQKLrfiyAwTAWwKiAout" +
  "-LIEBAUEwK3IoQKLrfiyBgTAT3yhAout-LIHBMBPfKYCi634sgIFAwUEBQUFBgUHBcBSFKICi634sgMGBAbArcihAout" +
  "-LIGBsAejaECi634sgcGwB6Ngh_bafTAY0iCi634sgUGCg";

const quickDip =
  "goersbgbAeAYGliWgt8w2XBJUXVpY2sgRGlwhmc2r5kBnU7RI-SY-2BlZcCPQsCPQsCPQsCPQsCPQmXAj0LAlxfAlxfA" +
  "9kXAj0JlwI9CwJcXwJcXwPZFwI9CZcCPQsD2RcD2RcCXF8CPQmXAj0LAj0LAj0LAj0LAj0KCi634sgMEoQL4ElA7oQKL" +
  "rfiyAgLA7YeCH9tp9MBjSIKLrfiyAQMF";

await withTab(async (tell, site) => {
  const { ask, text, press } = playerOf(tell);

  // Returns how many times the page answered before it gave this answer.
  async function timeUntil(label, look, expected) {
    const start = Date.now();
    const delays = [];
    async function timedLook() {
      const asked = Date.now();
      const shown = await look();
      delays.push(Date.now() - asked);
      return shown;
    }

    await eventually(timedLook, expected, undefined, { withinMs: 90_000, everyMs: 20 });
    console.log(`${label}: ${Date.now() - start} ms, and no answer took over ${Math.max(...delays)} ms`);
    return delays.length - 1;
  }

  const alert = () => text("[role=alert]");
  const nothing = "This link added nothing.";

  await tell("Page.navigate", { url: `${site}#market=${"A".repeat(1_000_000)}` });
  await timeUntil("A link of a megabyte", alert, `${nothing} It’s damaged or cut off.`);

  await tell("Page.navigate", { url: `${site}#market=${tangle}` });
  const gaveUp = `${nothing} Its market has no par. It’s too tangled to check.`;
  assert.ok((await timeUntil("The tangle", alert, gaveUp)) >= 10, "the page froze while it thought");

  // The tangle comes first in the list, and mustn't keep the others waiting.
  await ask((tangle, quickDip) => {
    for (let number = 0; number <= 1000; number++) {
      const id = `00000000-0000-7000-8000-${String(number).padStart(12, "0")}`;
      localStorage[`sideways.own.${id}.market`] = number ? quickDip : tangle;
    }
  }, tangle, quickDip);
  await tell("Page.reload");
  await timeUntil("Opening", () => ask(() => document.querySelectorAll("#scene, [role=alert]").length), 1);
  await press("Markets");
  const progress = () =>
    ask(() => {
      const verdicts = [...document.querySelectorAll(".state")].map((state) => state.textContent);
      return verdicts[0] + verdicts.filter((verdict) => verdict === "The par is 3.").length;
    });
  await timeUntil("A list of 1,001 markets", progress, "Checking…1000");
});
