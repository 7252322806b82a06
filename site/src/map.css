text { font-family: var(--font-sans); text-anchor: middle; user-select: none }

.path { fill: none; stroke: var(--input); stroke-width: 2.5; opacity: 0.55 }
.path.closed { stroke: var(--destructive); stroke-dasharray: 3 8; stroke-linecap: round; opacity: 0.9 }

/* The dashes move the way that the crew walks, and then stop, to spare a phone's battery. */
.lane { fill: none; stroke: var(--way); stroke-width: 6; stroke-dasharray: 28 4 }
.lane.way-out { stroke-dasharray: 9 7 }

@media (prefers-reduced-motion: no-preference) {
  .lane { animation: walk 1.4s linear 8 }
}

@keyframes walk { to { stroke-dashoffset: -32 } }

.disc { fill: var(--card); stroke: var(--input); stroke-width: 2 }
.gate path { fill: none; stroke: var(--muted-foreground); stroke-width: 2; stroke-linecap: round; stroke-linejoin: round }
.gate path.one-way { stroke: var(--card); stroke-width: 2.75 }
.gate:has(.one-way) .disc { fill: var(--foreground); stroke: var(--foreground) }
.gate.closed .disc { fill: var(--destructive-fill); stroke: var(--destructive-fill) }
.gate.closed path { stroke: var(--destructive-foreground); stroke-width: 3 }
.touch-area { fill: transparent }
.gate text { font-size: 15px; fill: var(--muted-foreground); stroke: var(--muted); stroke-width: 6; stroke-linejoin: round; paint-order: stroke }
.gate.closed text { font-weight: 600; fill: var(--destructive) }

/* A name that would cover something waits until its gate is pointed at. A chosen one has a label. */
.gate.crowded:not(:hover, :focus-visible) text, .gate[aria-pressed=true] text { opacity: 0 }
.gate.crowded text { fill: var(--foreground); pointer-events: none }
.gate-label { pointer-events: none }
.gate-label rect { fill: var(--foreground) }
.gate-label text { font-size: 17px; font-weight: 650; fill: var(--background); stroke: var(--foreground); stroke-width: 6; stroke-linejoin: round; paint-order: stroke }

.zone > rect { fill: var(--heat); stroke: var(--heat-ink); stroke-width: 1.5 }
.zone.off-limits > rect { fill: var(--destructive-soft); stroke: var(--destructive); stroke-width: 2.5; stroke-dasharray: 7 5 }
.name { font-size: 17px; font-weight: 650; fill: var(--heat-ink) }
.off-limits .name { fill: var(--destructive) }
.score circle { fill: var(--heat-ink); stroke: var(--muted); stroke-width: 3 }
.score text { font-size: 14px; font-weight: 700; fill: var(--heat) }
.tag rect { fill: var(--foreground) }
.tag text { font-size: 14px; font-weight: 650; fill: var(--background) }
.tag.alarm rect { fill: var(--destructive-fill) }
.tag.alarm text { fill: var(--destructive-foreground) }

[role=button] { cursor: pointer; outline: none }
[role=button]:is(:hover, :focus-visible) > :first-child { stroke: var(--ring); stroke-width: 4 }
[role=button][aria-pressed=true] > :first-child { stroke: var(--primary); stroke-width: 6 }

/* These are off the route that's shown. They stay opaque, to hide the lines that run under them. */
.faded { --heat: var(--muted); --heat-ink: var(--input); --foreground: var(--input); --muted-foreground: var(--input); --card: var(--muted) }
