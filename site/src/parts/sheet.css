.paper {
  --rule: #4a443a;
  --pen: #1d3a75;
  padding: clamp(1rem, 4vw, 2.5rem);
  border-top: 3px dashed #cfc6b0;
  background: #fffdf4;
  color: #221e18;
  box-shadow: 5px 5px 0 #f3df8d, 10px 10px 0 #efc1bd, 10px 14px 24px #0003;
  overflow-wrap: anywhere;
}

header { display: flex; flex-wrap: wrap; gap: 0.75rem; align-items: center; justify-content: space-between; margin-bottom: 1rem }
h1 { margin: 0; font-size: 2rem; text-transform: uppercase }
.paper :global(h2) { margin: 1.2rem 0 0.4rem; font-size: 0.95rem; letter-spacing: 0.08em; text-transform: uppercase }
.serial { color: #b3261e; font-family: var(--font-figures) }

.practice-mark { color: #b3261e }
header .practice-mark { padding: 0.2rem 0.6rem; border: 2px dashed; font-size: 1.1rem }
.stamp { padding: 0.1rem 0.8rem; border: 4px double; border-radius: 6px; font: 700 1.3rem var(--font-heading); letter-spacing: 0.12em; text-transform: uppercase; rotate: -4deg }
.stamp-accepted, .stamp-closed { color: #1f6b3a }
.stamp-rejected { color: #b3261e }
.stamp-open { color: #92500a }
.stamp-void { color: #555 }

.boxes { display: grid; grid-template-columns: repeat(3, 1fr); gap: 0; margin: 0; border: solid var(--rule); border-width: 1px 0 0 1px }
.boxes > div { display: block; padding: 0.3rem 0.5rem; border: solid var(--rule); border-width: 0 1px 1px 0 }
dt { color: var(--rule); font-size: 0.68rem; letter-spacing: 0.05em; text-transform: uppercase }
dd { margin: 0; color: var(--pen); font-size: 0.95rem; font-weight: 600 }
.note { margin: 0.5rem 0 0; font-size: 0.9rem; white-space: pre-line }
.caution { display: flex; gap: 0.4rem; align-items: center; max-width: none; margin: 0.5rem 0 0; color: var(--caution); font-size: 0.9rem; font-weight: 600 }

.fine-print { margin: 0.5rem 0 0; color: var(--rule); font-size: 0.75rem }
.running-title { display: flex; flex-wrap: wrap; gap: 0 1rem; justify-content: space-between; font-size: 0.9rem }

@media screen and (width < 44rem) {
  .boxes { grid-template-columns: 1fr 1fr }
}

@media print {
  .paper { padding: 0.5rem; border: 0; line-height: 1.25; background: none; box-shadow: none }
  .paper :global(h2) { margin-top: 0.7rem }
  .fine-print { max-width: none }
}
