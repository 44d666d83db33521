.branch { outline: none }
.branch [aria-pressed="true"] { border-color: var(--tone); box-shadow: inset 0 0 0 1px var(--tone); color: var(--tone) }

/* It can't be picked, but it's there to be read. */
.no-sources { color: var(--muted-foreground); opacity: 1 }
