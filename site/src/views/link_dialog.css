.by-hand { display: grid; gap: 0.75rem }
.by-hand textarea { word-break: break-all; resize: none }
