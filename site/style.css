@import "stet/look";

/* The colors are those of cardboard, packing tape and a "fragile" sticker. */
@palette { color: #b4491d; gray: warm }

:root {
  --radius: 10px;
  --cardboard: light-dark(#ecd3ab, #4a3823);
  --cardboard-edge: light-dark(#c9a068, #7a5c36);
  --tape: light-dark(#b07d3ecc, #a67c45cc);
  --marker: light-dark(#40290f, #f5e6cd);
  --font-heading: "Iowan Old Style", Charter, "Bitstream Charter", Georgia, serif;
}

h1, h2, h3, p, li { overflow-wrap: anywhere }
.list > li { align-items: center; column-gap: 0.625rem }
.list > li small { white-space: normal }
.alert { max-width: none }
.account-link { color: inherit; text-decoration: none }
.short-form { max-width: 28rem }
.centered { align-items: center; justify-items: center; padding: 3rem 1rem; text-align: center }
.centered > * { align-self: center }
.grow { flex: 1 1 12rem; min-width: 0 }

.sign-in { width: 100%; max-width: 24rem; margin-inline: auto }
.signed-out { visibility: hidden }
.sign-in-again { width: 26rem; border: 0; background: none; box-shadow: none }
.sign-in-again[open] { display: grid; gap: 1rem }
.sign-in-again > .row { order: -1 }
.sign-in-again::backdrop { background: var(--background) }
fieldset[name=code] { display: contents }

/* Fields side by side, with their button. It stays level with them when one shows a message. */
.field-row { display: flex; flex-flow: row wrap; align-items: start; gap: 0.75rem }
.field-row > div { flex: 1 1 9rem }
.field-row > button { margin-top: 1.7rem }

/* A box's big days each stay on one line. If they don't fit side by side, they're stacked. */
.stats { display: flex; flex-wrap: wrap }
.stats > div { flex: 1; min-width: max-content }
.stats dt + dd { font-size: min(1.875rem, 6.5vw); white-space: nowrap }

.label-days { display: grid; grid-template-columns: 1fr 1fr; gap: 0.5rem; margin: 0 }
.label-days > div { display: block }
.label-days dt { color: var(--muted-foreground); font-size: 0.75rem }
.label-days dd { margin: 0; font-weight: 600 }

/* A main column, and beside it a narrow one if there's a second child and room for it. */
.with-aside { display: flex; flex-wrap: wrap; align-items: start; gap: 2rem 2.5rem; margin-top: 2rem }
.with-aside > * { flex: 1 1 22rem; min-width: 0 }
.with-aside > :first-child { flex: 99 1 28rem }
