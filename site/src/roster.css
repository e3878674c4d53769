.filled { display: inline-flex; align-items: center; gap: 0.75rem }
.filled progress { width: min(10rem, 25vw) }
