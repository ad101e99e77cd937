textarea { min-height: 9rem; max-height: 30vh }

/* A long list of names scrolls, so that the buttons stay in sight. */
.reading { display: grid; align-content: start; gap: 0.25rem; min-height: 3em; max-height: 22vh; overflow-y: auto; font-size: 0.9rem; overflow-wrap: anywhere }
