/* A long list mustn't push the zone's own button out of sight. */
.strays { max-height: 20rem; overflow-y: auto }
