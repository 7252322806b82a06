/* A box of its own keeps a name from reordering what's around it, even if it has stray direction marks. */
.gate-ends bdi { display: inline-block; text-align: left; vertical-align: top; overflow-wrap: anywhere }

/* The arrow stays beside the zone that it points at, however the names wrap. */
.gate-ends .onward { white-space: nowrap }
.gate-ends .to { max-width: calc(100% - 1.5em); white-space: normal }
