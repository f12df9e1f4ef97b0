@import "stet/look";

@palette { color: #f5c431 }

body { overflow: hidden }
canvas { position: fixed; inset: 0; width: 100%; height: 100%; touch-action: none; cursor: pointer }
