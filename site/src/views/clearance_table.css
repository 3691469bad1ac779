.line, .need { display: block }
.need { color: var(--muted-foreground); line-height: 1.25 }

@media print {
  .line, .need { line-height: 1.1 }
}
