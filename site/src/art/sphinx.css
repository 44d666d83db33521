svg { display: block; width: 100%; height: auto; overflow: visible }

.lit { fill: #efc78c }
.hide { fill: #d9a767 }
.shaded { fill: #ad7a46 }
.gilt { fill: var(--gold) }
.bright { fill: var(--tone) }
.deep { fill: var(--deep) }
.white { fill: #fffaf0 }
.lips { fill: #b0513f }

.tail, .crease, .beads, .stripes, .band, .kohl { fill: none; stroke-linecap: round }
.tail { stroke: #ad7a46; stroke-width: 6 }
.crease { stroke: #a06d3b; stroke-width: 1.8 }
.beads { stroke: var(--gold); stroke-width: 4.5; stroke-dasharray: 0 8 }
.stripes { stroke: var(--deep); stroke-width: 5.5; stroke-linecap: butt }
.band { stroke: #c98d2b; stroke-width: 6 }
.kohl { stroke: var(--ink); stroke-width: 1.7 }
.spiral { stroke-width: 1.1 }
.feather { stroke: #17142e88; stroke-width: 1 }

.wing { scale: 0.84; rotate: -5deg; transition: scale 0.5s, rotate 0.5s }
.awake .wing { scale: 1; rotate: 0deg }

.head { transform-origin: 0 110px; transition: rotate 0.4s }
.head.stumped { rotate: -8deg; animation: reel 0.6s 2 }
.eye { transform-origin: 0 68px; animation: blink 6s infinite }

@keyframes reel { 50% { rotate: 8deg } }
@keyframes blink { 0%, 96%, 100% { scale: 1 1 } 98% { scale: 1 0.1 } }
