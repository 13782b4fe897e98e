@import "stet/look";

/* The build works out the page's colors from this one. `stet doc PAGE-PARTS.look` has the other settings, and the classes. */
@palette { color: #1f5fbf; gray: cool }

.sign-in { width: 100%; max-width: 24rem; margin-inline: auto }
.signed-out { visibility: hidden }
.sign-in-again { width: 26rem; border: 0; background: none; box-shadow: none }
.sign-in-again[open] { display: grid; gap: 1rem }
.sign-in-again > .row { order: -1 }
.sign-in-again::backdrop { background: var(--background) }
fieldset[name=code] { display: contents }
.account-link { --gap: .5rem; color: inherit; text-decoration: none }

/* A step has the same color in the meter, in its legend and in the list. */
:root {
  --finished: light-dark(#16407f, #a9c8f7);
  --started: light-dark(#3b7ddd, #5691ea);
  --cleared: light-dark(#b3cff5, #2f4f80);
  --waiting: light-dark(#e39a1c, #d9982b);
}

/* Text that someone typed keeps its line breaks, and a long word can't widen the page. */
.typed { white-space: pre-line; overflow-wrap: anywhere }
h1, hgroup, dialog.confirm, .form-error { overflow-wrap: anywhere }

/* A toast may list many addresses, or long ones. On a phone, it has to leave room for a dialog. */
.toast { align-items: baseline; max-height: 25dvh; overflow-y: auto; overflow-wrap: anywhere }
@media (max-width: 40rem) { .toast { max-height: 7rem } }

/* These are drawn with backgrounds, which a browser leaves off paper unless it's told. */
.meter, .legend, .step .mark { print-color-adjust: exact }

/* This has to win over a view's own `display`. */
@media print { .no-print { display: none !important } }
