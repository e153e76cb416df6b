.review { border-color: var(--warning-mark); background: var(--warning-soft) }
