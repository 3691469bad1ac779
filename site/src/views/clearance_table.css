.line, .need { display: block }
.need { color: var(--muted-foreground); line-height: 1.25 }
