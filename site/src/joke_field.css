.sr-only { width: 1px }
