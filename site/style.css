@import "stet/look";

@palette { color: #b4600a; gray: warm }

:root {
  --radius: 6px;
  --font-heading: "Avenir Next Condensed", "Arial Narrow", "Liberation Sans Narrow", "Roboto Condensed", sans-serif-condensed, sans-serif;
  --font-figures: ui-monospace, "Cascadia Mono", Menlo, Consolas, "Liberation Mono", monospace;
  --desk: light-dark(#f2ede2, #16130f);
  --night: #1d2a2e;
  --amber: #f2a93b;
  --good: light-dark(#1f6b3a, #7ed49b);
  --bad: light-dark(#b3261e, #ff9b90);
  --caution: light-dark(#92500a, #f2b866);
}

h1, h2 { font-family: var(--font-heading); font-weight: 700; letter-spacing: 0 }
h1 { font-size: 2rem }
.brand { font: 700 1.2rem var(--font-heading); letter-spacing: 0.06em; text-transform: uppercase }
.brand svg { color: var(--amber); fill: currentColor }

/* The usual gray of a button is lost against the desk. */
:is(.flow > header, .desk > .row) :is(button, .button):not(.primary, .ghost, [role=menuitem]) {
  background: var(--card);
  box-shadow: inset 0 0 0 1px var(--input);
}

/* A printed document, under its buttons. */
.desk { display: grid; gap: 1rem; width: min(100%, 50rem); margin-inline: auto }
.desk > .alert { max-width: none }

.damage-notice { flex-wrap: wrap }
.practice-notice { flex-wrap: wrap; align-items: center; justify-content: space-between }

@media screen {
  body, .shell { background: var(--desk) }
  .shell > header { background: var(--night) }
}

@media print {
  @page { margin: 12mm }
  :root { color-scheme: light; font-size: 14.5px }
  main.flow { padding: 0 }
  .screen-only, .shell > header, .toasts { display: none }

  /* A ticket or a statement has its own mark. Any other screen is printed with the notice. */
  main:has(.paper) > :is(.practice-notice, .damage-notice) { display: none }
}
