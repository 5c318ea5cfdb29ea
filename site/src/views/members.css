.actions { display: inline-flex; gap: 6px; vertical-align: middle; }
.actions button { flex: none; margin-inline: 0; }
