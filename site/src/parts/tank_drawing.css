svg { display: block; width: 100%; background: linear-gradient(#1b3440, #38505a 45%, #7b5a44 72%, #a85f2a 86%) }
text { fill: #fff; font-size: 11px }

.sun { fill: #f6c066 }
.hills { fill: #4a3d36 }
.ground { fill: var(--night) }
.pumpjack { fill: var(--night); stroke: var(--night); stroke-width: 2.5; stroke-linejoin: round }
.pumpjack path:first-child { fill: none }
.beam { transform-origin: 60px 192px }

.inside { fill: #5c7078 }
.steel { fill: none; stroke: #cfd8d8; stroke-width: 3 }
.roof { fill: #cfd8d8 }
.sold { fill: #c47a14 }
.remaining { fill: #20140a }
.tape { fill: none; stroke: #fffc }
.foot { font-size: 9px }
.name { font: 700 16px var(--font-heading); letter-spacing: 0.12em; text-anchor: middle; text-transform: uppercase }
.depth { font-size: 14px; font-weight: 700 }

.pipe { stroke: #cfd8d8; stroke-width: 6 }
.wheel { stroke: #ee6a55; stroke-width: 3; stroke-linecap: round }
.tag { fill: #fffdf4 }
.seal { fill: #221e18; font: 700 11.5px var(--font-figures); text-anchor: middle }

@media (prefers-reduced-motion: no-preference) {
  .sold, .remaining { transition: y 0.5s, height 0.5s }
  .beam { animation: nod 2.4s ease-in-out 2 }
}

@keyframes nod { 50% { rotate: -9deg } }
