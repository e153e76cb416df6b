.choice { display: flex; flex: none; align-items: center; gap: 0.375rem 0.625rem }

/* On a phone, the badge goes above its button, to leave the width for the words. */
@media (width < 30rem) {
  .choice { flex-direction: column }
}

.move-all { border: 1px solid var(--primary); background: var(--card); color: var(--primary-text) }
.move-all:hover { background: var(--selected) }
