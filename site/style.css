@import "stet/look";

/* The colors are those of cardboard, packing tape and a "fragile" sticker. */
@palette { color: #b4491d; gray: warm }

:root {
  --radius: 10px;
  --font-heading: "Iowan Old Style", Charter, "Bitstream Charter", Georgia, serif;
}

h1, h2, h3, p, li { overflow-wrap: anywhere }
.account-link { color: inherit; text-decoration: none }
.short-form { max-width: 28rem }
.centered { align-items: center; justify-items: center; padding: 3rem 1rem; text-align: center }
.grow { flex: 1 1 12rem; min-width: 0 }

.sign-in { width: 100%; max-width: 24rem; margin-inline: auto }
.signed-out { visibility: hidden }
.sign-in-again { width: 26rem; border: 0; background: none; box-shadow: none }
.sign-in-again[open] { display: grid; gap: 1rem }
.sign-in-again > .row { order: -1 }
.sign-in-again::backdrop { background: var(--background) }
fieldset[name=code] { display: contents }
