.move-all { border: 1px solid var(--primary); background: var(--card); color: var(--primary-text) }
.move-all:hover { background: var(--selected) }
