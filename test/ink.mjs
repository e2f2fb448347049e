#!/usr/bin/env node
// Checks that every word of a printed ticket or statement is dark ink on white paper. A page test
// can't, since it still reads text that's white, transparent, clipped or off the sheet. So this opens
// the built site in Chromium, and looks at the pixels.
import assert from "node:assert/strict";
import { bookOf, openStatement } from "./support/books.mjs";
import { inChromium } from "./support/chromium.mjs";

// This sample has a full calculation, a seal's explanation, remarks and a warning.
const ticket = "/tickets/1006";

// A letter sheet inside its margins.
const sheet = { width: 725, height: 965, deviceScaleFactor: 2, mobile: false };

// This runs in the page. It returns each of the paper's texts, with what's wrong with it if any.
async function inspect(screenshot) {
  const bytes = Uint8Array.from(atob(screenshot), (character) => character.charCodeAt(0));
  const picture = await createImageBitmap(new Blob([bytes]));
  const canvas = new OffscreenCanvas(picture.width, picture.height).getContext("2d");
  canvas.drawImage(picture, 0, 0);

  function faultIn(box, element) {
    if (box.height < 9) return "is too small";
    if (box.left < 0 || box.right > innerWidth || box.bottom > innerHeight) return "is off the sheet";
    const onTop = document.elementFromPoint(box.x + box.width / 2, box.y + box.height / 2);
    if (onTop !== element) return "is clipped or covered";

    const area = [box.x, box.y, box.width, box.height].map((length) => length * devicePixelRatio);
    const { data } = canvas.getImageData(...area);
    const shades = [];
    for (let at = 0; at < data.length; at += 4) {
      shades.push(0.3 * data[at] + 0.6 * data[at + 1] + 0.1 * data[at + 2]);
    }
    if (!shades.some((shade) => shade < 128)) return "has no dark ink";
    if (!shades.some((shade) => shade > 240)) return "isn't on white";
  }

  const texts = [];
  const walker = document.createTreeWalker(document.querySelector(".paper"), NodeFilter.SHOW_TEXT);
  for (let node; (node = walker.nextNode()); ) {
    if (!node.data.trim()) continue;
    const range = new Range();
    range.selectNode(node);
    const lines = [...range.getClientRects()].filter((box) => box.width >= 1);
    const faults = lines.map((box) => faultIn(box, node.parentElement));
    texts.push({ text: node.data, fault: lines.length ? faults.find(Boolean) : "isn't drawn" });
  }
  return texts;
}

async function checkPrintout({ tab, evaluate }, netBarrels) {
  // A page test can't see the print dialog being asked for, either.
  await evaluate(`window.print = () => (window.wasPrinted = true)`);
  await evaluate(`document.querySelector(".desk .primary").click()`);
  assert(await evaluate("window.wasPrinted"), "the Print button didn't print");

  for (const scheme of ["light", "dark"]) {
    const features = [{ name: "prefers-color-scheme", value: scheme }];
    await tab("Emulation.setEmulatedMedia", { media: "print", features });
    const { data } = await tab("Page.captureScreenshot");
    const texts = await evaluate(`(${inspect})("${data}")`);
    assert(texts.some(({ text }) => text === netBarrels), "the net barrels weren't inspected");
    const faulty = texts.filter(({ fault }) => fault);
    assert.deepEqual(faulty.map(({ text, fault }) => `in ${scheme} mode, "${text}" ${fault}`), []);
  }
  await tab("Emulation.setEmulatedMedia", { media: "" });
}

await inChromium(async (browser) => {
  await browser.tab("Emulation.setDeviceMetricsOverride", sheet);
  await browser.visit(ticket);
  await browser.waitFor(".paper");
  await checkPrintout(browser, "178.17");

  // This one load is 96.46 - 13.01 - 0.33.
  await openStatement(browser, bookOf({ size: 1, isPractice: true, reasons: ["A slip"] }));
  await checkPrintout(browser, "83.12");

  const corrections = [{ sediment: 0.6, reason: "Lab report 7731" }];
  await openStatement(browser, bookOf({ size: 1, isPractice: true, corrections }));
  await browser.visit("/tickets/1001");
  await browser.waitFor(".corrections");
  await checkPrintout(browser, "83.12 to 82.95");
});
