#!/usr/bin/env node
// With a large font on a small laptop, the mouse alone can farm and wake people.
import assert from "node:assert/strict";
import { withTab } from "./support/browser.mjs";
import { firstYears, savedDuring } from "./support/plans.mjs";
import { smallLaptopsWithLargeFonts } from "./support/windows.mjs";

await withTab(async (tab) => {
  for (const size of smallLaptopsWithLargeFonts) {
    const expectText = async (selector, text) =>
      assert.equal(await tab.text(selector), text, `${selector} at ${JSON.stringify(size)}`);

    await tab.open(savedDuring(`${firstYears(5)}\n-2m4`));
    await tab.setWindow(size);
    await tab.click("#farm .add");
    await expectText("#farm .count", "1/4");
    await tab.click("#greenhouse .add");
    await expectText("#greenhouse .count", "4/4");
    await tab.click("#greenhouse .remove");
    await expectText("#greenhouse .count", "3/4");
    await expectText("#wake", "Wake 1");
    await tab.click(".waking input", 0.99);
    await expectText("#wake", "Wake 12");
  }
});
