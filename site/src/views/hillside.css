canvas { position: absolute; width: 100%; height: 100%; touch-action: pan-y; user-select: none; }
.zoomed { cursor: move; touch-action: none; }
.over-someone { cursor: pointer; }
.holding { cursor: grabbing; }
