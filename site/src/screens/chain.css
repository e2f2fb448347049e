.chains { display: grid; grid-template-columns: repeat(auto-fit, minmax(min(19rem, 100%), 1fr)); gap: 1rem; align-items: start }
header { display: flex; flex-wrap: wrap; gap: 0.5rem; align-items: center; justify-content: space-between; padding-bottom: 1rem; border-bottom: 1px solid var(--border) }
h2 { margin: 0; font-size: 1.5rem }
p { margin: 0; overflow-wrap: anywhere }
b { font-family: var(--font-figures) }
.tag { display: inline-flex; gap: 0.35rem; align-items: center; margin-inline-start: 0.25rem; padding: 0.35rem 0.7rem; border-radius: 1rem 4px 4px 1rem; background: var(--amber); color: #221e18; font: 700 1rem var(--font-figures); vertical-align: middle }

ol { margin: 1rem 0 0; padding: 0; list-style: none }
li { --link: var(--good); position: relative; display: grid; grid-template-columns: 2rem 1fr; gap: 0.75rem; margin: 0 }
li:last-child { align-items: center }
li:not(:last-child) { padding-bottom: 1.75rem }
li:not(:last-child)::before { content: ""; position: absolute; inset: 2rem auto 0 calc(1rem - 1.5px); border-left: 3px solid var(--link) }
li.broken { --link: var(--caution) }
li.broken:not(:last-child)::before { border-left-style: dotted }

.knot { display: grid; place-items: center; width: 2rem; height: 2rem; border-radius: 50%; background: var(--link); color: var(--card) }
.start { --link: var(--muted-foreground) }
.why { margin-top: 0.5rem; padding: 0.5rem 0.7rem; border-radius: var(--radius); background: color-mix(in srgb, var(--amber) 16%, transparent) }
