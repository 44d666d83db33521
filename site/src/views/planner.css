.branch { outline: none }
.branch [aria-pressed="true"] { border-color: var(--tone); box-shadow: inset 0 0 0 1px var(--tone); color: var(--tone) }
