// Reads the text on each sheet of a PDF. It knows only as much of the format as Chromium uses.
import { inflateSync } from "node:zlib";

// Returns each sheet's text without any spaces, since a PDF needn't have them between words.
export function sheetsOf(pdf) {
  const source = pdf.toString("latin1");
  const objects = new Map();
  for (const found of source.matchAll(/^(\d+) 0 obj\n([^]*?)(?:\nendobj| stream\n)/gm)) {
    objects.set(found[1], { entries: found[2], end: found.index + found[0].length });
  }

  const follow = ({ entries }, name) => objects.get(entries.match(`/${name} (\\d+) 0 R`)[1]);
  function streamOf({ entries, end }) {
    const length = Number(entries.match(/\/Length (\d+)/)[1]);
    return inflateSync(pdf.subarray(end, end + length)).toString("latin1");
  }

  function textOn(page) {
    let text = "";
    let letters;
    for (const [, font, glyphs] of streamOf(follow(page, "Contents")).matchAll(/\/(F\d+) \S+ Tf|<(\w+)> Tj/g)) {
      if (font) letters = lettersOf(streamOf(follow(follow(page, font), "ToUnicode")));
      else text += glyphs.match(/.{4}/g).map((glyph) => letters.get(parseInt(glyph, 16))).join("");
    }
    return text.replace(/\s/g, "");
  }

  return [...objects.values()].filter(({ entries }) => /\/Type \/Page\b/.test(entries)).map(textOn);
}

// A line of a font's map has a glyph or a range of them, and then the letter for the first.
function lettersOf(map) {
  const letters = new Map();
  for (const line of map.matchAll(/^<(\w{4})> (?:<(\w{4})> )?<(\w{4})>$/gm)) {
    const [first, last, letter] = [line[1], line[2] ?? line[1], line[3]].map((hex) => parseInt(hex, 16));
    for (let glyph = first; glyph <= last; glyph += 1) {
      letters.set(glyph, String.fromCharCode(letter + glyph - first));
    }
  }
  return letters;
}
