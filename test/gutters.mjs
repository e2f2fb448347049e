#!/usr/bin/env node
// Checks that a statement's columns stand apart on a phone. A page test only has the cells' boxes,
// which always touch, so this measures the text inside them.
import assert from "node:assert/strict";
import { bookOf, openStatement } from "./support/books.mjs";
import { inChromium } from "./support/chromium.mjs";

const phone = { width: 390, height: 800, deviceScaleFactor: 2, mobile: true };

// A space inside a figure's working is 7 pixels wide, and this has to look wider.
const leastGap = 12;

// This runs in the page.
function measure() {
  function textBox(cell) {
    const range = new Range();
    range.selectNodeContents(cell);
    return range.getBoundingClientRect();
  }

  const gaps = [...document.querySelectorAll(".paper :is(th, td) + *")].map((cell) => ({
    between: `${cell.previousElementSibling.innerText} | ${cell.innerText}`,
    pixels: textBox(cell).left - textBox(cell.previousElementSibling).right,
  }));
  const overflows = [document.documentElement, document.querySelector(".paper")]
    .map((box) => box.scrollWidth - box.clientWidth);
  return { gaps, overflows };
}

await inChromium(async (browser) => {
  // The totals have three, four and five digits before the point.
  for (const size of [7, 30, 300]) {
    await browser.tab("Emulation.clearDeviceMetricsOverride");
    await openStatement(browser, bookOf({ size, isPractice: true }));
    await browser.tab("Emulation.setDeviceMetricsOverride", phone);
    const { gaps, overflows } = await browser.evaluate(`(${measure})()`);
    assert(gaps.some(({ between }) => between === "Ticket | Date"), "the columns weren't measured");
    assert.deepEqual(gaps.filter(({ pixels }) => pixels < leastGap), []);
    assert.deepEqual(overflows, [0, 0], `a statement of ${size} tickets scrolls sideways`);
  }
});
