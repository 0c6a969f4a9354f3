path, rect { stroke: #4a3216; stroke-width: 0.75; stroke-linejoin: round; vector-effect: non-scaling-stroke }
.seams { fill: none; stroke-opacity: 0.7; stroke-width: 0.6 }

.kraft .top { fill: #ecc994 }
.kraft .front { fill: #d4a562 }
.kraft .side { fill: #b58444 }
.tape { fill: #fbf3e2; stroke: none; opacity: 0.75 }

.timber .top { fill: #a99a86 }
.timber .front { fill: #8d7d68 }
.timber .side { fill: #6f614f }

/* A stack shows its spines on one face and its pages on the other. */
.books .top { fill: oklch(0.62 0.11 var(--hue)) }
.books .front { fill: #fffaf0 }
.books .side { fill: oklch(0.52 0.1 var(--hue)) }
.books.is-turned .front { fill: oklch(0.57 0.11 var(--hue)) }
.books.is-turned .side { fill: #e9e0cf }
.jacket { fill: none; stroke: oklch(0.92 0.05 var(--hue)) }

.cut-away { fill: #d4a56214; stroke: light-dark(#8a6430, #ecc994); stroke-dasharray: 4 3; stroke-width: 1 }
.limit { fill: none; stroke: var(--destructive); stroke-dasharray: 4 3; stroke-width: 1 }

.deck { fill: #8d7d68 }
.carton { fill: #ecc994 }
.carton.is-turned { fill: #d4a562 }
text { fill: #4a3216; text-anchor: middle; dominant-baseline: central }

.bay { fill: var(--muted); stroke: light-dark(#d9a400, #a98616); stroke-width: 1 }
.part-load .top { fill: #a9d6d6 }
.part-load .front { fill: #6fb0b3 }
.part-load .side { fill: #4a8d92 }
.shared-load .top { fill: color-mix(in oklab, var(--tint), white 35%) }
.shared-load .front { fill: var(--tint) }
.shared-load .side { fill: color-mix(in oklab, var(--tint), black 15%) }
.loose { fill: white }
.more { margin: 0; color: var(--muted-foreground); text-align: center }
