.line { display: grid; grid-template-columns: 17rem minmax(0, 1fr); gap: 0 1rem; border-bottom: 1px solid var(--border) }
.name { display: grid; padding-block: 0.5rem; overflow-wrap: anywhere }
.name a { color: inherit; font-weight: 600; text-decoration: none }
.name a:hover { text-decoration: underline }
small, .legend { color: var(--muted-foreground) }

.track { position: relative; grid-column: -2; min-height: 2.5rem }

/* Together, these make one line down through moving day. */
.line:not(.axis) .track::before {
  content: "";
  position: absolute;
  inset: 0 auto -1px calc(var(--moving-day) - 1px);
  border-left: 2px dashed var(--input);
}

.tick { position: absolute; bottom: 0.25rem; display: grid; translate: -50%; text-align: center; white-space: nowrap }
.tick b { color: var(--foreground) }

.bar {
  position: absolute;
  top: 50%;
  height: 1.5rem;
  translate: 0 -50%;
  overflow: hidden;
  border-radius: 3px;
  font-size: 0.75rem;
  font-weight: 600;
  line-height: 1.5rem;
  text-indent: 0.5rem;
  text-overflow: ellipsis;
  white-space: nowrap;
}

.in-use { background: var(--cardboard); box-shadow: inset 0 0 0 1px var(--cardboard-edge) }
.held { background: var(--primary); color: var(--primary-foreground) }
.shut { max-height: 0.3125rem; background: var(--tape) }

i { display: inline-block; width: 0.875rem; height: 0.875rem; border-radius: 3px }
.opening { border-radius: 50%; background: var(--success-mark) }
.track .opening { position: absolute; top: 50%; translate: -50% -50% }

.legend { gap: 0.25rem 1rem }
.legend span { display: inline-flex; align-items: center; gap: 0.375rem }
.timeline, .legend { print-color-adjust: exact }

@media (width < 48rem) {
  .line { grid-template-columns: minmax(0, 1fr) }
  .name { padding-bottom: 0 }
}
