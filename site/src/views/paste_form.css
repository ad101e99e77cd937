textarea { min-height: 9rem; max-height: 40vh }
.reading { min-height: 3em; font-size: 0.9rem }
