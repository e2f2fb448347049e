#!/usr/bin/env node
// Checks what lands on each sheet of a printed statement, as sheets.mjs does for a ticket.
import assert from "node:assert/strict";
import { bookOf, openStatement } from "./support/books.mjs";
import { inChromium } from "./support/chromium.mjs";
import { sheetsOf } from "./support/pdf.mjs";

const letter = { paperWidth: 8.5, paperHeight: 11 };
const mark = "Practicestatement,notforreporting";
const reasons = ["The first reason", "The second reason"];

await inChromium(async (browser) => {
  async function print(book) {
    await openStatement(browser, book);
    const { data } = await browser.tab("Page.printToPDF", letter);
    return sheetsOf(Buffer.from(data, "base64"));
  }

  // The samples' February has seven tickets, and eight once one is written again.
  for (const book of [{ size: 7 }, { size: 8, reasons: reasons.slice(1) }]) {
    const sheets = await print(bookOf({ ...book, isPractice: true }));
    assert.equal(sheets.length, 1, `a statement of ${book.size} tickets doesn't fit one sheet`);
  }

  // The foot of the first sheet falls in each of the statement's parts in turn.
  for (const size of [9, 12, 15, 20, 25, 32, 40, 1000]) {
    const isPractice = size !== 25;
    const book = bookOf({ size, isPractice, reasons });
    const sheets = await print(book);
    const all = sheets.join("");
    const name = `a statement of ${size} tickets`;
    for (const { number } of book.tickets) {
      assert.equal(all.split(`${number}Feb`).length, 2, `${name} doesn't have ${number} once`);
    }
    assert.equal(all.split("Leasetotal").length, 2, `${name} doesn't have one total`);
    assert.match(all, /Barrelsproduced.*Thefirstreason.*Thesecondreason/, `${name} has lost a part`);
    for (const sheet of [sheets[0], sheets.at(-1)]) {
      assert.match(sheet, /StatementforFebruary2026/i, `${name} begins or ends without its month`);
      assert.equal(sheet.includes(mark), isPractice, `${name} begins or ends with the wrong mark`);
    }
  }
});
