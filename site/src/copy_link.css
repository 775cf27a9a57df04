.by-hand { display: grid; gap: 0.7rem }
.by-hand button { justify-self: end }
textarea { font-size: 1rem; word-break: break-all; resize: none }
