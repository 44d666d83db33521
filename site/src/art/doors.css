.door { display: block; width: 100%; height: auto }
.mark { display: inline-block; flex: none; width: 1.1em; height: 1.1em; vertical-align: -0.18em }

.bright { fill: var(--tone) }
.deep { fill: var(--deep) }
.cornice { stroke: var(--deep); stroke-width: 18; stroke-dasharray: 6 8 }
.inlay { fill: none; stroke: var(--tone); stroke-width: 1.5; opacity: 0.6 }
.carving { fill: none; stroke: #6c4630; stroke-width: 2; stroke-linecap: round; stroke-linejoin: round }

.slab.raised { translate: 0 -166px; transition: translate 1.1s ease-in-out }
