.space-used { display: grid; gap: 0.25rem; max-width: none; margin: 0; font-size: 0.875rem }
.space-used progress { width: 100% }
