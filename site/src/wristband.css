.wristband {
  display: flex;
  min-height: 6rem;
  color: white;
  background: linear-gradient(100deg, var(--dusk));
  border-radius: 1.25rem 3rem 3rem 1.25rem;
  break-inside: avoid;
  print-color-adjust: exact;
}

.clasp { display: grid; flex: none; place-items: center; width: 4rem; background: #1c1033; border-radius: 1.25rem 0 0 1.25rem }
.clasp :global(svg) { width: 1.75rem; height: 1.75rem }

/* The dashes are the stitching along its edges. */
.fabric { display: grid; flex: 1; gap: 0.5rem; align-content: center; min-width: 0; margin: 0.4rem 2rem 0.4rem 0; padding: 0.75rem 0 0.9rem 1rem; border-block: 2px dashed #fff6 }
.fabric strong { font-size: 1.375rem; font-weight: 800; line-height: 1.2; letter-spacing: 0.04em; text-transform: uppercase; overflow-wrap: anywhere }
.fabric :global(.badge) { padding: 0.2rem 0.6rem; font-size: 0.875rem; font-weight: 650; white-space: normal }

.ways { display: grid; grid-template-columns: repeat(auto-fit, minmax(10rem, 1fr)); gap: 0.75rem; align-items: start }
.way { padding: 1rem }
.way h2 { margin-bottom: 0.75rem; color: var(--way) }
.way ol { margin: 0; padding: 0; list-style: none }
.way li { position: relative; display: grid; margin: 0 0 0 0.375rem; padding-left: 1rem; border-left: 3px solid var(--way); overflow-wrap: anywhere }
.way.way-out li { border-left-style: dashed }
.way li small { padding-block: 0.6rem 0.4rem; color: var(--muted-foreground) }
.way li b { position: relative; line-height: 1.1 }

/* Each zone is a stop on the line. */
.way li b::before { content: ""; position: absolute; top: 0; left: calc(-1.5rem - 1.5px); width: 1rem; height: 1rem; box-sizing: border-box; background: var(--card); border: 3px solid var(--way); border-radius: 50% }
.way li:last-child b::before { background: var(--way) }
