@import "stet/look";

/* Big-top red on warm paper, with airmail blue for whatever is in the mail. */
@palette { color: #b3261e; gray: warm }

:root {
  --font-heading: "Rockwell", "Roboto Slab", "Iowan Old Style", Georgia, serif;
  --background: light-dark(#fdf9f1, #1a1614);
  --paper: light-dark(#fffefa, #26211e);
  --canvas: light-dark(#fff4dc, #e9dcc0);
  --airmail: light-dark(#1f4f8f, #8db4ea);
  --gold: light-dark(#b9790a, #e8b54d);
}

/* The scalloped edge of a tent, along the top of every screen. */
body::before {
  content: "";
  display: block;
  height: 18px;
  background: repeating-linear-gradient(90deg, #b3261e 0 28px, #f6dfae 28px 56px);
  mask: radial-gradient(14px 12px at 14px 6px, #000 96%, #0000) 0 0 / 28px 18px,
    linear-gradient(#000 0 0) 0 0 / 100% 6px no-repeat;
}

@media print { body::before { display: none } }

.brand { font-family: var(--font-heading) }
.brand svg { color: var(--primary-text) }
.account-link { display: flex; align-items: center; gap: .5rem; color: inherit; text-decoration: none }

/* Forms */
.hint { display: block; margin-top: .25rem; color: var(--muted-foreground) }
.short-form { max-width: 28rem }
.inline-form { display: grid; grid-template-columns: minmax(0, 20rem) 6rem auto; justify-content: start; align-items: start }
.inline-form > button { margin-top: 1.6rem }
.inline-form > button ~ * { grid-column: 1 / -1 }

@media (max-width: 40rem) {
  .inline-form { grid-template-columns: minmax(0, 1fr) 6rem }
  .inline-form > button { grid-column: 1 / -1; margin-top: 0 }
}

/* Signing in */
.welcome { display: grid; grid-template-columns: repeat(auto-fit, minmax(min(20rem, 100%), 1fr)); align-items: center; gap: 3rem; max-width: 60rem; min-height: 85dvh; margin-inline: auto; padding: 2rem 1.25rem }
.welcome h1 { font-size: 2.6rem; line-height: 1.1 }
.welcome-tent { width: 4rem; height: 4rem; color: var(--primary-text) }
.lead { font-size: 1.15rem; color: var(--muted-foreground) }
.steps { display: grid; gap: .5rem }
.steps li::marker { color: var(--primary-text); font-weight: 700 }
.sign-in { width: 100%; max-width: 24rem; margin-inline: auto }
.signed-out { visibility: hidden }
.sign-in-again { width: 26rem; border: 0; background: none; box-shadow: none }
.sign-in-again[open] { display: grid; gap: 1rem }
.sign-in-again > .row { order: -1 }
.sign-in-again::backdrop { background: var(--background) }
fieldset[name=code] { display: contents }
