@import "stet/look";

@palette { color: #6d28d9; gray: warm }

:root {
  --radius: 0.625rem;
  --dusk: #2e1065, #6d28d9 45%, #c0266d 80%, #e8590c;
}

/* The map needs more room than the look gives a page. */
@media (width >= 60rem) {
  .shell > header { padding-inline: max(2.5rem, 50% - 45rem) }
  .shell > main { max-width: 95rem; padding-inline: 2.5rem }
}

.own-name { max-width: min(12rem, 18vw); overflow: hidden; text-overflow: ellipsis; white-space: nowrap }
.short-form { max-width: 26rem }

/* Signing in */

.entrance { display: grid; grid-template-columns: 1fr 1fr; min-height: 100dvh }
.entrance > header { display: grid; gap: 1rem; align-content: center; padding: 8vw; color: white; background: linear-gradient(160deg, var(--dusk)) }
.entrance > header svg { width: 3.5rem; height: 3.5rem }
.entrance > header strong { font-size: clamp(1.75rem, 4.5vw, 3.75rem); font-weight: 800; line-height: 1.05; letter-spacing: -0.03em }
.entrance > header p { max-width: 26rem; font-size: 1.125rem }
.entrance > main { width: min(100%, 28rem); margin: auto; padding: 1.5rem }

@media (width < 48rem) {
  .entrance { grid-template: auto 1fr / 1fr }
  .entrance > main { margin-top: 0 }
}

.sign-in { width: 100%; max-width: 24rem; margin-inline: auto }
.signed-out { visibility: hidden }
.sign-in-again { width: 26rem; border: 0; background: none; box-shadow: none }
.sign-in-again[open] { display: grid; gap: 1rem }
.sign-in-again > .row { order: -1 }
.sign-in-again::backdrop { background: var(--background) }
fieldset[name=code] { display: contents }

/* Zones are colored by their sensitivity, wherever they appear. Red is kept for what's closed. */

.heat-public { --heat: light-dark(#dcf5e3, #173a26); --heat-ink: light-dark(#166534, #8fe3ab) }
.heat-low { --heat: light-dark(#dbeefe, #15324b); --heat-ink: light-dark(#075985, #93d2fb) }
.heat-medium { --heat: light-dark(#fdefc4, #43330e); --heat-ink: light-dark(#854d0e, #f8d272) }
.heat-high { --heat: light-dark(#f8dcf8, #491a4c); --heat-ink: light-dark(#86198f, #f2b0f7) }
.badge.heat { color: var(--heat-ink); background: var(--heat) }

.form-dialog { width: min(30rem, 100% - 2rem) }
.stack.tight { --gap: 0.375rem }
.multi-select .field-error { flex-basis: 100%; padding-inline: 0.375rem }

.zone-badges { display: flex; flex-wrap: wrap; gap: 0.3rem; margin: 0; padding: 0; list-style: none }
.zone-badges li { margin: 0 }

/* The way in and the way out differ by their dashes too, and not just by color. */
.way-in { --way: light-dark(#6d28d9, #b79cff) }
.way-out { --way: light-dark(#0e7490, #4fd1e5) }

/* The map and its panel */

.control-room { display: grid; grid-template-columns: minmax(0, 1fr) 22rem; gap: 1.25rem; align-items: start }
.grounds { display: block; width: 100%; background: var(--muted); border-radius: var(--radius) }
.grounds.arranging { margin-bottom: 0.6rem; outline: 2px dashed var(--ring); touch-action: none }

/* This leaves room for the zoom buttons, which would cover a zone. */
.grounds.with-buttons { box-sizing: border-box; padding-bottom: 2.5rem }

.control-room aside { --gap: 0.75rem }
.control-room aside > :is(header, h3) { margin: 0 }
.panel-header { display: flex; flex-wrap: nowrap; gap: 0.5rem; align-items: start; justify-content: space-between }
.panel-header h2 { font-size: 1.25rem; overflow-wrap: anywhere }

/* A crew's directions and its map */

.pass { display: grid; grid-template-columns: repeat(2, minmax(0, 1fr)); gap: 1.25rem; align-items: start }
/* The tabs wrap, so that no job is out of sight on a phone. */
.job-tabs { flex-wrap: wrap; row-gap: 0 }
.job-tabs [role=tab] { flex: 0 1 auto; white-space: normal; overflow-wrap: anywhere }

.route-map { max-height: 28rem }

@media (width < 60rem) {
  .control-room, .pass { grid-template-columns: minmax(0, 1fr) }
}
.control-room .edit-buttons { justify-content: space-between; padding-top: 0.75rem; border-top: 1px solid var(--border) }

/* The wristband desk */

.hand-out, .order-offer { display: flex; flex-wrap: wrap; gap: 0.5rem 1rem; align-items: center }
:is(.hand-out, .order-offer) p { flex: 1 1 14rem }
.order-offer { justify-content: space-between }
.sheet-of-bands { display: grid; grid-template-columns: repeat(auto-fill, minmax(min(100%, 34rem), 1fr)); gap: 0.75rem }

@media print {
  .screen-only, .shell > header { display: none }
}

/* On a phone each row is a card, in which the wristband gets a line to itself. */
td.wristband-cell { flex-basis: 100%; grid-column: 1 / -1; order: 1 }
