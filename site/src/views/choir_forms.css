textarea { min-height: 8rem; max-height: 14rem; font-family: ui-monospace, monospace; }
code { display: inline-block; }
