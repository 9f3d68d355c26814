.shoe { display: block; overflow: visible; fill: none; stroke-linecap: round; stroke-linejoin: round }
.upper, .trim { stroke: var(--outline); stroke-width: 1.6 }
.upper { fill: var(--canvas, #3f6286); transition: fill 0.3s }
.trim { fill: #f3ead9 }
.stitches { stroke: #f3ead9; stroke-width: 0.9; stroke-dasharray: 2 2.5 }
.laces { stroke: #fffaf0; stroke-width: 2.2 }
.sole-edge { stroke: var(--outline); stroke-width: 9.4 }
.sole { stroke: #d9a05b; stroke-width: 6.2 }

.front { transform-origin: 62px 50px; transition: rotate 0.5s cubic-bezier(0.3, 1.6, 0.5, 1) }
.strands { stroke: #c98a1b; stroke-width: 1.3; transform-origin: 0 45px; scale: 1 0; transition: scale 0.3s }
.peeled .front { rotate: 19deg }
.peeled .strands { scale: 1 1 }

@media (prefers-reduced-motion: reduce) {
  .front, .strands { transition: none }
}
