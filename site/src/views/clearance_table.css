.line, .need { display: block }
.need { color: var(--muted-foreground); line-height: 1.25 }

/* A cell may wrap, but not between a figure and its unit. */
.danger { display: block; white-space: normal; line-height: 1.1 }
.whole { white-space: nowrap }

@media print {
  .line, .need { line-height: 1.1 }
}
