.date-field, .quick-picks { gap: 0.375rem }
.quick-picks > button { flex: 1 1 auto }
.quick-picks > [aria-pressed=true] { background: var(--selected); color: var(--primary-text) }
