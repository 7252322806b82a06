/* It stays in view as the table scrolls, and no row moves when it appears. Taking the top bar's
   3.25rem from the look's bars leaves the nav that a phone has along the bottom. */
.ticked-gates { position: sticky; bottom: calc(var(--look-bars) - 3.25rem + 0.5rem); z-index: 2 }
.ticked-gates { display: flex; flex-wrap: wrap; gap: 0.5rem 0.75rem; align-items: center; padding: 0.75rem 1rem; box-shadow: 0 0.25rem 1.5rem #0003 }
.ticked-gates ul { flex: 1 1 12rem; max-height: min(5.5rem, 15dvh); overflow-y: auto }
.ticked-gates .badge { white-space: normal; overflow-wrap: anywhere }

/* A long forecast scrolls by itself, so that the buttons stay in reach. */
.joint-forecast { --gap: 0.75rem; max-height: 55dvh; overflow-y: auto; overflow-wrap: anywhere }
