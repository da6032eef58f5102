@import "stet/look";

/* The color is the red of Samian ware. */
@palette { color: #a4432a; gray: warm }

:root {
  --font-heading: "Iowan Old Style", "Palatino Linotype", Palatino, Charter, Georgia, serif;
  --radius: 6px;
  --tight: light-dark(#a4432a, #e58a6b);
  --vague: light-dark(#f3e3c8, #453827);
  --hatch: light-dark(#b98f52, #a3834f);
}

.brand { font-family: var(--font-heading) }
.short-form { max-width: 28rem }
.form-dialog { width: 36rem }
.form-dialog :is(h2, p) { overflow-wrap: anywhere }
.note { max-width: 46rem; white-space: pre-line; overflow-wrap: anywhere }

/* In a narrow window the header's links lose their icons, and a name that doesn't fit is cut short. */
.shell > header > .account { flex: 0 1 auto; flex-wrap: nowrap; min-width: 0 }
.account > button { flex: none }
.account-link { display: flex; align-items: center; gap: 0.5rem; min-width: 0; color: inherit; text-decoration: none }
.account-name { overflow: hidden; text-overflow: ellipsis; white-space: nowrap }
.shell > header > nav { flex-shrink: 0 }
@media (48rem < width <= 64rem) {
  .shell > header > nav svg { display: none }
}

/* Fields that sit side by side while there's room. */
.field-row { display: grid; grid-template-columns: repeat(auto-fit, minmax(8rem, 1fr)); gap: 1rem; align-items: start }

/* Signing in. */
.doorstep { max-width: 32rem; margin-inline: auto; padding: 12vh 1rem 2rem }
.sign-in { width: 100%; max-width: 24rem; margin-inline: auto }
.signed-out { visibility: hidden }
.sign-in-again { width: 26rem; border: 0; background: none; box-shadow: none }
.sign-in-again[open] { display: grid; gap: 1rem }
.sign-in-again > .row { order: -1 }
.sign-in-again::backdrop { background: var(--background) }

/* Tight evidence is solid and vague evidence is hatched, so they differ by more than color. */
.tight, .vague { print-color-adjust: exact }
.tight { background: var(--tight) }
.vague { background: repeating-linear-gradient(135deg, var(--hatch) 0 1.5px, var(--vague) 1.5px 6px) }

/* A box's groups, with the report form beside them where there's room. */
.workbench { display: grid; gap: 1.5rem; align-items: start; grid-template-columns: minmax(0, 1fr) }
@media (min-width: 60rem) {
  .workbench:has(.report-form) { grid-template-columns: minmax(0, 1fr) 23rem }
  .to-report-form { display: none }
  .report-form { position: sticky; top: 4.5rem }
}

.range-fields { display: grid; gap: 0.4rem; margin: 0; padding: 0; border: 0 }
.range-fields output { font-size: 0.85rem }
.group > header { align-items: start; justify-content: space-between; margin: 0 }
.group > header h2 { font-size: 1.15rem; overflow-wrap: anywhere }
.group > header .row { --gap: 0.25rem }
.dating { position: relative; display: grid; gap: 0.3rem }
.dating > p { margin: 0 }
.dating + .dating { padding-top: 1rem; border-top: 1px solid var(--border) }
.dating > .badge { position: absolute; grid-row: 1; inset-inline-end: 0 }
.range > p { margin: 0 5.5rem 0.45rem 0 }
.set-aside .track { opacity: 0.45 }
.set-aside strong { color: var(--muted-foreground); text-decoration: line-through }
.track { margin-block: 0.3rem; border-radius: 3px; background: var(--muted); overflow: hidden }
.track > div { height: 0.65rem; min-width: 3px; border-radius: 3px }
.scale { display: flex; justify-content: space-between; margin-top: -0.45rem; font-size: 0.75rem }

/* The second datings that are waiting. */
.queue-tools { align-items: end }
.queue-tools > label { min-width: 0; max-width: 22rem }
.queue-tools > [aria-busy=true] { opacity: 0.6 }
.queue { display: grid; grid-template-columns: repeat(auto-fill, minmax(min(28rem, 100%), 1fr)); gap: 1.25rem; align-items: start }
.decision-form { display: flex; flex-flow: row wrap; justify-content: end; align-items: start; gap: 0.5rem; margin-top: 0.6rem }
.decision-form textarea { flex: 1 1 17rem; min-height: 0 }
.decision-form :is(.form-error, .field-error) { flex-basis: 100% }

/* Importing a sheet. */
.sheet-chooser { max-width: 46rem }
.sheet-chooser textarea { min-height: 7rem; max-height: 16rem }
.fact { max-height: 8rem; overflow-y: auto; overflow-wrap: anywhere }
#preview { outline: none; scroll-margin-top: 12rem }
.result { padding-block: 0.35rem }
.result p { min-width: 14rem; margin: 0.25rem 0 0 }

/* The timeline. Its chart has a sheet of its own. */
.filters, .headlines { margin-bottom: 1.75rem }
.peaks { --gap: 0.5rem; font-size: 0.875rem }
.peaks [aria-pressed=true] { background: var(--foreground); color: var(--background) }
.peak h2 { font-family: var(--font-heading); font-size: 1.4rem }
.share { display: grid; grid-template-columns: minmax(5rem, 1fr) 3rem; gap: 0.5rem; align-items: center; text-align: end }
