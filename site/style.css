@import "stet/look";

/* The color is the red of Samian ware. */
@palette { color: #a4432a; gray: warm }

:root {
  --font-heading: "Iowan Old Style", "Palatino Linotype", Palatino, Charter, Georgia, serif;
  --radius: 6px;
}

.brand { font-family: var(--font-heading) }
.short-form { max-width: 28rem }
.form-dialog { width: 36rem }
.note { max-width: 46rem; white-space: pre-line; overflow-wrap: anywhere }
.account-link { display: flex; align-items: center; gap: 0.5rem; color: inherit; text-decoration: none }

/* Fields that sit side by side while there's room. */
.field-row { display: grid; grid-template-columns: repeat(auto-fit, minmax(8rem, 1fr)); gap: 1rem; align-items: start }

.sign-in { width: 100%; max-width: 24rem; margin-inline: auto }
.signed-out { visibility: hidden }
.sign-in-again { width: 26rem; border: 0; background: none; box-shadow: none }
.sign-in-again[open] { display: grid; gap: 1rem }
.sign-in-again > .row { order: -1 }
.sign-in-again::backdrop { background: var(--background) }
fieldset[name=code] { display: contents }
