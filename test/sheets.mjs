#!/usr/bin/env node
// Checks what lands on each sheet of a printed ticket. A page test can't, since it has no sheets. So
// this issues tickets in the built site, has Chromium print them to PDF, and reads that.
import assert from "node:assert/strict";
import { inChromium } from "./support/chromium.mjs";
import { sheetsOf } from "./support/pdf.mjs";

const letter = { paperWidth: 8.5, paperHeight: 11 };
const mark = "Practiceticket,notasale";

// These are the ordinary load's, to the nearest inch.
const readings = {
  opening_feet: "12", opening_inches: "7", opening_temperature: "72", sediment: "0.35",
  closing_feet: "1", closing_inches: "5", closing_temperature: "68", pumper: "Ada", driver: "Bo",
};

// No two words are alike, so that a line which is lost or repeated shows.
function words(length) {
  return Array.from({ length }, (_, at) => `w${at.toString(7)}`).join(" ").slice(0, length - 1) + ".";
}

await inChromium(async ({ tab, evaluate, waitFor, visit }) => {
  async function issue(entries) {
    await waitFor("#ticket-form");
    for (const [name, text] of Object.entries({ ...readings, ...entries })) {
      await evaluate(`{
        const field = document.querySelector("#field-${name}");
        field.value = ${JSON.stringify(text)};
        field.dispatchEvent(new Event("input", { bubbles: true }));
      }`);
    }
    await evaluate(`document.querySelector("#ticket-form").requestSubmit()`);
    await waitFor(".paper");
  }

  async function print(paper) {
    const { data } = await tab("Page.printToPDF", paper);
    return sheetsOf(Buffer.from(data, "base64"));
  }

  await visit("/tickets/1006");
  await waitFor(".paper");
  assert.equal((await print(letter)).length, 1, "sample 1006 doesn't fit one sheet");

  await visit("/");
  await issue({ seal_found: "48110", seal_fitted: "48111", remarks: words(3000) });
  const sheets = await print(letter);
  assert(sheets.join("").includes(words(3000).replaceAll(" ", "")), "some remarks are missing");
  const signed = sheets.find((sheet) => sheet.includes("Pumper:Ada"));
  assert(signed.includes("1010") && signed.includes(mark), `the signed sheet only has: ${signed}`);
});
