.scene { overflow: hidden; border-radius: 10px; background: var(--night); color: #e9eeee }
.card { margin-top: 0.75rem; padding: 0.8rem 1rem }
h2 { margin: 0 0 0.3rem; font-size: 1.15rem }

.figures { display: flex; flex-direction: column; min-height: 8.6rem; padding: 0.25rem 1rem 0.6rem }
.figures p { display: flex; gap: 1rem; align-items: baseline; justify-content: space-between; max-width: none; margin: 0 0 0.15rem }
.figures b { font-family: var(--font-figures) }
.figures .net { margin: auto 0 0; border-top: 1px solid #fff3; font: 700 1.3rem var(--font-heading) }
.net b { color: var(--amber); font-size: 2.3rem; line-height: 1.3 }
.waiting { color: #b7c4c6 }
