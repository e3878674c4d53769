.list a { font-weight: 600; color: inherit; text-decoration: none }
.list a:hover { text-decoration: underline }
