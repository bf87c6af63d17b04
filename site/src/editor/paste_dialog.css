textarea { height: 15rem; max-height: 40dvh; field-sizing: fixed; }
.reading { min-height: 2lh; overflow-wrap: anywhere; }
.sizes, .left-out { display: block; }
