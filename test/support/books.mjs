// Makes a book with a closed month, and loads it as a backup.
const tanks = ["north", "middle", "south"];
const gauge = (quarters, temperature) => ({ depth: { quarters }, temperature });

export const month = "2026-02";

// The month has all of the tickets, on each tank in turn, and has been reopened for each reason.
// The first ticket has the corrections.
export function bookOf({ size, isPractice, reasons = [], corrections = [] }) {
  const tickets = Array.from({ length: size }, (_, at) => ({
    number: 1001 + at,
    follows: at < 3 ? undefined : 998 + at,
    corrections: at === 0 && corrections.length > 0 ? corrections : undefined,
    run: {
      tank: tanks[at % 3],
      day: `${month}-${10 + (at % 19)}`,
      opening: gauge(336, 60),
      sediment: 0.4,
      outcome: { accepted: gauge(48, 60) },
      seals: { found: at < 3 ? `${48101 + at}` : `S${at - 3}`, fitted: `S${at}` },
      pumper: "Ada",
      driver: "Bo",
    },
  }));

  const level = { north: gauge(200, 50), middle: gauge(145, 48), south: gauge(122, 45) };
  const close = { month, opening: level, closing: level };
  const reopenings = reasons.map((reason) => ({ close, reason }));
  return { tickets, is_practice: isPractice, months: { closed: [close], reopenings } };
}

// Loads the book, and opens its closed month's statement.
export async function openStatement({ tab, evaluate, waitFor, visit }, book) {
  await visit("/tickets");
  await waitFor("input[type=file]");

  // The page drops its question about a file unless someone has really pressed the button.
  await tab("Page.enable");
  await tab("Page.setInterceptFileChooserDialog", { enabled: true });
  const { x, y } = await evaluate(`[...document.querySelectorAll("button, label")]
    .find((button) => button.innerText.includes("Load a backup")).getBoundingClientRect().toJSON()`);
  for (const type of ["mousePressed", "mouseReleased"]) {
    await tab("Input.dispatchMouseEvent", { type, x: x + 9, y: y + 9, button: "left", clickCount: 1 });
  }
  await evaluate(`{
    const chosen = new DataTransfer();
    chosen.items.add(new File([${JSON.stringify(JSON.stringify(book))}], "backup.json"));
    const field = document.querySelector("input[type=file]");
    field.files = chosen.files;
    field.dispatchEvent(new Event("change", { bubbles: true }));
  }`);
  await waitFor("dialog .danger");
  await evaluate(`document.querySelector("dialog .danger").click()`);
  for (const address of ["/months", `/months/${month}`]) {
    await waitFor(`a[href='${address}']`);
    await evaluate(`document.querySelector("a[href='${address}']").click()`);
  }
  await waitFor(".stamp-closed");
}
