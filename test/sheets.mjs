#!/usr/bin/env node
// Checks what lands on each sheet of a printed ticket. A page test can't, since it has no sheets. So
// this issues tickets in the built site, has Chromium print them to PDF, and reads that.
import assert from "node:assert/strict";
import { bookOf, openStatement } from "./support/books.mjs";
import { inChromium } from "./support/chromium.mjs";
import { sheetsOf } from "./support/pdf.mjs";

const letter = { paperWidth: 8.5, paperHeight: 11 };
const a4 = { paperWidth: 8.27, paperHeight: 11.69 };
const mark = "Practiceticket,notasale";

// These are the ordinary load's, to the nearest inch.
const readings = {
  opening_feet: "12", opening_inches: "7", opening_temperature: "72", sediment: "0.35",
  closing_feet: "1", closing_inches: "5", closing_temperature: "68", pumper: "Ada", driver: "Bo",
};

// No two words are alike, so that a line which is lost or repeated shows.
function words(length) {
  return Array.from({ length }, (_, at) => `w${at.toString(7)}`).join(" ").slice(0, length - 1) + ".";
}

await inChromium(async ({ tab, evaluate, waitFor, visit }) => {
  async function issue(entries) {
    await waitFor("#ticket-form");
    for (const [name, text] of Object.entries({ ...readings, ...entries })) {
      await evaluate(`{
        const field = document.querySelector("#field-${name}");
        field.value = ${JSON.stringify(text)};
        field.dispatchEvent(new Event("input", { bubbles: true }));
      }`);
    }
    await evaluate(`document.querySelector("#ticket-form").requestSubmit()`);
    await waitFor(".paper");
  }

  async function print(paper) {
    const { data } = await tab("Page.printToPDF", paper);
    return sheetsOf(Buffer.from(data, "base64"));
  }

  // Issues a book's next tickets, with longer and longer notes, so that the foot of a sheet falls
  // at each line in turn.
  async function checkBook({ number, seal, isPractice }, notes) {
    let wereAlone = false;
    for (const note of notes) {
      await issue({ seal_found: seal, seal_fitted: (seal = `S${number}`), ...note });
      for (const paper of [letter, a4]) {
        const sheets = await print(paper);
        const name = `ticket ${number}, on paper ${paper.paperHeight} in long`;

        // The stamp is tilted, so it's drawn last, and comes between the first two sheets' text.
        const all = sheets.join("").replace("ACCEPTED", "");
        for (const text of Object.values(note)) {
          assert(all.includes(text.replaceAll(" ", "")), `${name}, has lost some notes`);
        }

        const signed = sheets.find((sheet) => sheet.includes("Pumper:"));
        assert(signed.includes("Driver:"), `${name}, has its signatures on two sheets`);
        assert.match(signed, new RegExp(`Runticket${number}`, "i"), `${name}, is signed without its number`);
        assert.equal(signed.includes(mark), isPractice, `${name}, is signed with the wrong mark`);
        wereAlone ||= !/Seal|Netbarrels|earlierticket/.test(signed);
      }
      await evaluate(`document.querySelector("nav a").click()`);
      number += 1;
    }
    assert(wereAlone, "no signatures were pushed onto a sheet of their own");
  }

  const notes = [{ remarks: words(3000) }, { remarks: words(12_000) }, { driver: words(6000) }];
  for (let length = 100; length <= 1500; length += 70) notes.push({ remarks: words(length) });

  await visit("/tickets/1006");
  await waitFor(".paper");
  assert.equal((await print(letter)).length, 1, "sample 1006 doesn't fit one sheet");

  await visit("/");
  await checkBook({ number: 1010, seal: "48110", isPractice: true }, notes);
  await evaluate(`document.querySelector(".practice-notice button").click()`);
  await waitFor("dialog .danger");
  await evaluate(`document.querySelector("dialog .danger").click()`);
  await waitFor("main:not(:has(.practice-notice))");
  await checkBook({ number: 1001, seal: "48101", isPractice: false }, notes);

  // Corrections have no limit either, and none may be lost at the foot of a sheet.
  const corrections = Array.from({ length: 200 }, (_, at) => ({
    sediment: at % 2 ? 0.4 : 0.6,
    reason: `Report ${at}.`,
  }));
  await openStatement({ tab, evaluate, waitFor, visit }, bookOf({ size: 1, isPractice: false, corrections }));
  await visit("/tickets/1001");
  await waitFor(".corrections");
  const sheets = await print(letter);
  assert.match(sheets[0], /Corrected.*firstwritten0\.40%/);
  assert.deepEqual(
    sheets.join("").match(/Report\d+\./g),
    corrections.map(({ reason }) => reason.replace(" ", "")),
  );
});
