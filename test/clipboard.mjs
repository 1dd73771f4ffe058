#!/usr/bin/env node
// Shares a market while Chromium refuses the clipboard. A page test's tab always allows it.
import assert from "node:assert/strict";
import { withTab } from "./support/chromium.mjs";
import { playerOf } from "./support/player.mjs";

await withTab(async (tell, site) => {
  const { ask, expectText, press, startCopy } = playerOf(tell);

  // Whatever isn't listed is refused.
  const allowOnly = (permissions) => tell("Browser.grantPermissions", { permissions });

  // Only a page that has the focus can use the clipboard.
  await tell("Emulation.setFocusEmulationEnabled", { enabled: true });
  await allowOnly([]);
  await tell("Page.navigate", { url: site });
  await startCopy(6);
  await expectText(".finding", "The par is 4.");
  await press("Share");
  await expectText(".outcome", "It couldn’t be copied. Copy it from here.");
  const link = await ask(() => document.querySelector("#link").value);
  assert.ok(link.startsWith(`${site}#market=`));

  await allowOnly(["clipboardReadWrite", "clipboardSanitizedWrite"]);
  await press("Copy again");
  await expectText(".outcome", "The link is copied.");
  assert.equal(await ask(() => navigator.clipboard.readText()), link);
});
