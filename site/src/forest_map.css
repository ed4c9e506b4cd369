polygon, line { vector-effect: non-scaling-stroke; stroke-linejoin: round }
text { text-anchor: middle; font-weight: 650; user-select: none }

.wood { stroke: var(--map-ground); stroke-width: 1px }
.wood-pine { fill: light-dark(#86b077, #46703f) }
.wood-spruce { fill: light-dark(#5f9670, #2d5a42) }
.wood-birch { fill: light-dark(#a9c97f, #5f7f3c) }
.wood-mixed { fill: light-dark(#7fae86, #3f6b4c) }
.tree { fill: light-dark(#12381f, #04140a); opacity: .2 }
.stump { fill: #6b4a14; opacity: .3 }
.far-border { stroke: var(--foreground); stroke-width: 2px; stroke-dasharray: 5 5; opacity: .6 }

.clearing { --fill: var(--map-open); --rim: var(--map-open-rim) }
.clearing.over { --fill: var(--map-over); --rim: var(--map-over-rim) }
.rim { fill: none; stroke: var(--rim); stroke-width: 6px }
.open { fill: var(--fill); stroke: color-mix(in srgb, var(--rim) 30%, var(--fill)); stroke-width: 1px }

.target { fill: transparent; cursor: pointer; outline: none }
.target:hover { fill: #fff3 }
.highlight { fill: #fff4 }
.highlight, .target[aria-pressed=true] { stroke: light-dark(#14201a, white); stroke-width: 3px }
.target:focus-visible { fill: #fff5; stroke: light-dark(#14201a, white); stroke-width: 2px; stroke-dasharray: 6 3 }

.marker, .area-tag { pointer-events: none }
.marker rect { fill: var(--owner); stroke: white; stroke-width: 1.5 }
.stand-number { fill: white; font-size: 13px }
.stand-year { fill: #1c2419; stroke: #fffc; stroke-width: 3; paint-order: stroke; stroke-linejoin: round; font-size: 12px }
.area-tag rect { fill: #6f4c0e }
.area-tag.over rect { fill: #b3261e }
.area-tag text { fill: white; font-size: 12px }

/* labels.stet leaves room for this. */
@media (max-width: 40rem) { .marker, .area-tag:not(.cramped) { transform: scale(1.55) } }
.textures { position: absolute; width: 0; height: 0 }
