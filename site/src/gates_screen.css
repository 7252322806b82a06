/* The rest of the row is a link, so the box lies over it, with room around it for a finger. */
.tick { position: relative; z-index: 1; display: inline-flex; margin: -0.875rem 0 -0.75rem -0.75rem; padding: 0.75rem; vertical-align: middle }

/* So that a box which the keyboard comes to isn't under the bar of ticked gates. */
.tick input { scroll-margin-bottom: 10rem }
