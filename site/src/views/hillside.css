canvas { position: absolute; width: 100%; height: 100%; touch-action: pan-y; user-select: none; }
.over-someone { cursor: pointer; }
.holding { cursor: grabbing; }
