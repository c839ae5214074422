@import "stet/look";

@palette { color: #27548a; gray: warm }

:root {
  --font-heading: "Iowan Old Style", Charter, Georgia, "Liberation Serif", serif;
  --radius: 7px;
}

:root, body { background: light-dark(#efebe2, #0b0a09); }

/* Each subject has a hue, and its questions get stronger as they get harder.
   src/views/hues.stet has to know how many hues there are. */
.page { --hue: 80; --chroma: 0.08; }
[class*="subject-"] { --chroma: 1; }
.subject-0 { --hue: 252; }
.subject-1 { --hue: 165; }
.subject-2 { --hue: 350; }
.subject-3 { --hue: 105; }
.subject-4 { --hue: 48; }
.subject-5 { --hue: 300; }
.subject-6 { --hue: 210; }
.subject-7 { --hue: 22; }

.page, [class*="subject-"] {
  --wash: light-dark(oklch(0.95 calc(0.025 * var(--chroma)) var(--hue)), oklch(0.3 calc(0.035 * var(--chroma)) var(--hue)));
  --easy: light-dark(oklch(0.86 calc(0.07 * var(--chroma)) var(--hue)), oklch(0.44 calc(0.06 * var(--chroma)) var(--hue)));
  --medium: light-dark(oklch(0.7 calc(0.12 * var(--chroma)) var(--hue)), oklch(0.62 calc(0.11 * var(--chroma)) var(--hue)));
  --hard: light-dark(oklch(0.49 calc(0.12 * var(--chroma)) var(--hue)), oklch(0.82 calc(0.11 * var(--chroma)) var(--hue)));
  --solid: oklch(0.62 calc(0.13 * var(--chroma)) var(--hue));
  --ink: light-dark(oklch(0.4 calc(0.1 * var(--chroma)) var(--hue)), oklch(0.87 calc(0.07 * var(--chroma)) var(--hue)));
}

.page { max-width: 1320px; margin-inline: auto; padding: 18px 24px 48px; }
main { display: grid; grid-template-columns: minmax(0, 1fr); gap: 18px; }

.sheet { padding: 20px 22px; border: 1px solid var(--border); border-radius: 12px; background: var(--background); }

.workbench { display: grid; grid-template-columns: minmax(0, 1fr) 23.5rem; gap: 18px; align-items: start; }
aside { display: grid; grid-template-columns: minmax(0, 1fr); gap: 18px; }
.in-view { display: contents; }

@media screen and (width >= 1060px) {
  /* The side column gives way to a table. This is the bank's columns, a scroll bar and padding. */
  .workbench:has(.data-table) { grid-template-columns: minmax(714px, 1fr) minmax(0, 23.5rem); }
  aside { position: sticky; top: 12px; max-height: calc(100dvh - 24px); overflow: auto; scrollbar-width: thin; }
  /* At the end of the page, a taller column would be pushed off the top of the window. */
  aside:has(.no-counts) { max-height: calc(100dvh - 60px); scroll-padding-top: 30dvh; }
}

@media screen and (width < 1060px) {
  /* With one column, the outline is too long to have the form after it, so it stays in view.
     So does the reason that there are no counts. */
  .in-view {
    position: fixed;
    inset: auto 0 0;
    z-index: 5;
    display: block;
    max-width: 34rem;
    max-height: 55dvh;
    margin-inline: auto;
    overflow: auto;
    border-radius: 14px 14px 0 0;
    background: var(--background);
    box-shadow: 0 -6px 30px rgb(0 0 0 / 0.22);
  }

  .in-view:has(.no-counts) { scroll-padding-top: 20dvh; }
  .in-view:not(:has(.inspector, .no-counts)) { display: none; }
  .in-view > :last-child { border-end-start-radius: 0; border-end-end-radius: 0; }

  /* They cover the bottom of the window. */
  :root:has(.no-counts) { scroll-padding-bottom: 20dvh; }
  .page:has(.no-counts) { padding-bottom: calc(20dvh + 1rem); }
  :root:has(.inspector) { scroll-padding-bottom: 55dvh; }
  .page:has(.inspector) { padding-bottom: 55dvh; }
  .toasts.above-the-reason { --toasts-inset: auto 1rem calc(20dvh + 0.5rem) auto; }
  aside { order: -1; }
  .workbench { grid-template-columns: minmax(0, 1fr); }
}

@media (width < 720px) {
  .page { padding: 12px 10px 32px; }
  .sheet { padding: 14px 12px; }
}

/* Paper has one column. It isn't a grid, whose rows can overlap when they break across sheets. */
@media print {
  .page { padding: 0; }
  main, .workbench, aside { display: flex; flex-direction: column; align-items: stretch; }
  aside { order: -1; }
  .in-view { display: none; }

  /* A long name would push a table's counts off the sheet. */
  .data-table td:first-child, .bank td:nth-child(2) { overflow-wrap: anywhere; }
}

@media (prefers-reduced-motion: reduce) {
  * { transition: none !important; }
}
