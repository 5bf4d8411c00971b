@import "stet/look";

@palette { color: #f8cb4d }

body { background: #1a1523; }

main { display: grid; grid-template-rows: auto minmax(0, 1fr); height: 100dvh; }

.green { position: relative; }
.green canvas { position: absolute; inset: 0; width: 100%; height: 100%; }
