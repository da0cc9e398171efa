@import "stet/look";

/* Big-top red on warm paper, with airmail blue for whatever is in the mail. */
@palette { color: #b3261e; gray: warm }

:root {
  --font-heading: "Rockwell", "Roboto Slab", "Iowan Old Style", Georgia, serif;
  --background: light-dark(#fdf9f1, #1a1614);
  --card: light-dark(#fffefb, #25201d);
  --font-size: 15px;
  --canvas: light-dark(#fff4dc, #e9dcc0);
  --airmail: light-dark(#1f4f8f, #8db4ea);
  --gold: light-dark(#b9790a, #e8b54d);
}

/* The scalloped edge of a tent, along the top of every screen. */
body::before {
  content: "";
  display: block;
  height: 18px;
  background: repeating-linear-gradient(90deg, #b3261e 0 28px, #f6dfae 28px 56px);
  mask: radial-gradient(14px 12px at 14px 6px, #000 96%, #0000) 0 0 / 28px 18px,
    linear-gradient(#000 0 0) 0 0 / 100% 6px no-repeat;
}

@media print { body::before { display: none } }

.brand { font-family: var(--font-heading) }
.brand .big-top { width: 1.9rem; height: 1.9rem; color: var(--primary-text) }
.account-link {
  display: flex;
  align-items: center;
  gap: .5rem;
  color: inherit;
  text-decoration: none;
}

/* The circus's six links need more of the bar than a small laptop or a tablet has. */
@media (48rem <= width < 72rem) {
  .shell > header:has(nav > :nth-child(6)) :is(nav svg, .account-link .wide-only) { display: none }
}

@media (48rem <= width < 58rem) {
  .shell > header:has(nav > :nth-child(6)) .brand { font-size: 0 }
}

/* Forms */
.hint { display: block; margin-top: .25rem; color: var(--muted-foreground) }
.pair {
  display: grid;
  grid-template-columns: repeat(2, minmax(0, 1fr));
  gap: 1rem;
  align-items: start;
}
.pair.triple { grid-template-columns: repeat(auto-fit, minmax(8rem, 1fr)) }
.long-form { max-width: 42rem }
.holidays-field { --gap: .6rem }
.holiday-row {
  display: grid;
  grid-template-columns: minmax(0, 1fr) minmax(0, 1fr) auto;
  gap: .75rem;
  align-items: end;
}
.short-form { max-width: 28rem }
.inline-form {
  display: grid;
  grid-template-columns: minmax(0, 20rem) 6rem auto;
  justify-content: start;
  align-items: start;
}
.inline-form > button { margin-top: 1.72rem }
.inline-form > button ~ * { grid-column: 1 / -1 }

@media (max-width: 40rem) {
  .inline-form { grid-template-columns: minmax(0, 1fr) 6rem }
  .holiday-row { grid-template-columns: minmax(0, 1fr) auto }
  .holiday-row > :first-child { grid-row: 1; grid-column: 1 }
  .holiday-row > :nth-child(2) { grid-column: 1 }
  .inline-form > button { grid-column: 1 / -1; margin-top: 0 }
}

/* Shared parts */
.row-buttons { display: flex; justify-content: end; gap: .5rem }
.row-buttons > button { margin-inline: 0 }
.card p, .road p { margin-block: 0 }
.list small { white-space: normal }
.with-aside {
  display: grid;
  grid-template-columns: minmax(0, 1fr) 21rem;
  gap: 2.5rem;
  align-items: start;
}
.facts { display: grid; gap: .5rem; margin: 0 }
.facts > div { display: flex; justify-content: space-between; align-items: baseline; gap: 1rem }
.facts dt { color: var(--muted-foreground); font-weight: normal }
.facts dd { margin: 0; font-weight: 600; text-align: end }
.badge.airmail {
  color: var(--airmail);
  background: color-mix(in srgb, var(--airmail) 13%, transparent);
}

@media (max-width: 56rem) { .with-aside { grid-template-columns: minmax(0, 1fr); gap: 1.5rem } }

/* The tour, as a road with a marker for each stop. */
.road { margin: 0; padding: 0; list-style: none }
.road > li {
  position: relative;
  display: flex;
  align-items: start;
  gap: .25rem;
  margin: 0;
  padding: 0 0 1.6rem 2.25rem;
}
.road > li > div { flex: 1; min-width: 0; display: grid; gap: .2rem; overflow-wrap: anywhere }
.road > li:not(:last-child)::before {
  content: "";
  position: absolute;
  inset: 1.6rem auto 0 .5rem;
  border-left: 3px dotted var(--gold);
}
.road > li::after {
  content: "";
  position: absolute;
  top: .2rem;
  left: 0;
  width: 1.2rem;
  height: 1.2rem;
  box-sizing: border-box;
  border: 3px solid var(--gold);
  border-radius: 50%;
}
.road > li.here::after {
  border-color: var(--primary);
  background: var(--primary);
  box-shadow: 0 0 0 4px color-mix(in srgb, var(--primary) 22%, transparent);
}
.road h2 { font: 700 1.25rem/1.3 var(--font-heading) }
details > .road { margin-top: 1rem }

/* Classes */
.cards {
  display: grid;
  grid-template-columns: repeat(auto-fill, minmax(min(20rem, 100%), 1fr));
  gap: 1.25rem;
}
.cards:empty { display: none }
details > .cards { margin-top: 1rem }
.cards > .card { --gap: .75rem; align-content: start; overflow-wrap: anywhere }
.card-title { display: flex; align-items: start; gap: .25rem }
.card-title > hgroup { flex: 1; min-width: 0 }
.card-title h2, .card-title h3 { font: 700 1.25rem/1.3 var(--font-heading) }
.icon-list { display: grid; gap: .35rem; margin: 0; padding: 0; list-style: none }
.icon-list li { display: flex; gap: .6rem; margin: 0; overflow-wrap: anywhere }
.icon-list svg { flex: none; margin-top: .15rem; color: var(--muted-foreground) }
.about { font-style: italic; color: var(--muted-foreground) }
.time-left { font-weight: 600 }
.time-left.danger { font-weight: normal }

/* Pairings */
.stages { --gap: 2rem }
.stage { --gap: .75rem }
.stage > .cards { grid-template-columns: repeat(auto-fit, minmax(min(20rem, 100%), 1fr)) }
main > .stage { margin-top: 1rem }
aside .letter { flex-wrap: wrap; row-gap: .5rem }
aside .letter > div { flex-basis: 80% }
aside .letter > button { margin-inline-start: 1.9rem }
.initial {
  display: grid;
  place-content: center;
  flex: none;
  width: 2.7rem;
  height: 3.2rem;
  outline: 4px dotted var(--card);
  outline-offset: -2px;
  background: #1f4f8f;
  color: #fff4dc;
  font: 700 1.5rem var(--font-heading);
  text-transform: uppercase;
  rotate: 4deg;
}
.pairing-card:nth-child(even) .initial { background: #b3261e; rotate: -3deg }
.ticket {
  display: flex;
  align-items: center;
  gap: 1rem;
  padding: 1.25rem 1.5rem;
  border-radius: 8px;
  background: #a5211a;
  color: #fff4dc;
  overflow-wrap: anywhere;
  mask: radial-gradient(circle at 0 50%, #0000 9px, #000 10px) left / 51% 100% no-repeat,
    radial-gradient(circle at 100% 50%, #0000 9px, #000 10px) right / 51% 100% no-repeat;
}
.ticket .big-top { flex: none; width: 3rem; height: 3rem; stroke-width: 1.2 }
.ticket > div {
  display: grid;
  gap: .15rem;
  padding-inline-start: 1rem;
  border-inline-start: 2px dashed #fff4dc66;
}
.ticket strong { font: 700 1.2rem/1.25 var(--font-heading) }
.ticket :is(a, small) { color: inherit }
.cards > .pairing-card { display: flex; flex-direction: column }
.card.needs-you { border-color: var(--primary); box-shadow: 0 0 0 1px var(--primary) }
.card-buttons { margin-top: auto; padding-top: .25rem }
.closures { overflow-wrap: anywhere }
.first-steps { display: grid; gap: 1.25rem; max-width: 42rem; margin: 0; list-style: none }
.first-steps li { display: flex; gap: .9rem; margin: 0 }
.first-steps li > div { display: grid; justify-items: start; font-size: 1.05rem; font-weight: 600 }
.first-steps small { font-size: .9rem; font-weight: normal; color: var(--muted-foreground) }
.first-steps svg { flex: none; width: 1.5rem; height: 1.5rem; color: var(--gold) }
.first-steps .done svg { color: var(--success) }

/* Matches */
.opening {
  display: grid;
  grid-template-columns: repeat(auto-fit, minmax(min(19rem, 100%), 1fr));
  gap: 1.25rem 3rem;
  overflow-wrap: anywhere;
}
.opening > .stack { --gap: .75rem; align-content: start; margin: 0 }

/* A pairing's envelope. It stays the color of paper in dark mode. */
.card-title a { color: inherit; text-decoration: none }
.card-title a:hover { text-decoration: underline }
.pairing-main { --gap: 2.25rem }
.pairing-main > * { --gap: .85rem }
aside.card { --gap: .75rem; overflow-wrap: anywhere }
.envelope {
  max-width: 38rem;
  padding: 1rem 1.1rem 2.25rem;
  border: 9px solid transparent;
  border-radius: 6px;
  color: #2a211b;
  box-shadow: 0 6px 18px -8px #0006;
  print-color-adjust: exact;
  background: linear-gradient(var(--canvas) 0 0) padding-box,
    repeating-linear-gradient(-45deg, #b3261e 0 16px, var(--canvas) 16px 26px, #1f4f8f 26px 42px, var(--canvas) 42px 52px) border-box;
}
.envelope address {
  margin-inline-start: 22%;
  font: 1.3rem/1.45 var(--font-heading);
  overflow-wrap: anywhere;
}
.envelope address > :first-child { font-size: 1.65rem; font-weight: 700 }
.franking { display: flex; justify-content: end; align-items: center }
.postmark {
  z-index: 1;
  display: grid;
  place-content: center;
  width: 4.6rem;
  height: 4.6rem;
  margin-inline-end: -.5rem;
  border: 3px double;
  border-radius: 50%;
  color: #1f4f8f;
  font-size: .72rem;
  line-height: 1.2;
  text-align: center;
  text-transform: uppercase;
  rotate: -12deg;
}
.postmark strong { font-size: .9rem }
.stamp {
  display: grid;
  place-content: center;
  width: 3.6rem;
  height: 4.3rem;
  outline: 4px dotted var(--canvas);
  outline-offset: -2px;
  background: #b3261e;
  color: #fff4dc;
}
.stamp svg { width: 2.2rem; height: 2.2rem }

.letter > svg { flex: none; width: 1.4rem; height: 1.4rem; color: var(--airmail) }

/* A printout of a pairing is just a label for its envelope. */
@media print {
  .shell:has(.envelope) > header, main:has(.envelope) :not(:has(.envelope), .envelope, .envelope *), .stamp {
    display: none;
  }
  .envelope { box-shadow: none }
}

/* Meetings */
.meeting-card { overflow-wrap: anywhere }
.plan { --gap: .5rem; padding-inline-start: .9rem; border-inline-start: 3px solid var(--gold) }
.plan.offered { border-inline-start: 3px dashed var(--airmail) }
.plan > .badge { align-self: start; justify-self: start }
.no-school { margin: 0 }
.taken ul { max-height: 9rem; margin: .25rem 0 0; overflow-y: auto }
.calling-off ul { margin-block: .25rem; overflow-wrap: anywhere }
.schedule td, .to-arrange { overflow-wrap: anywhere }
.schedule .no-school { font-weight: normal }

/* The schedule's columns may be narrow, so that all five fit on a tablet or a sheet of paper. */
.schedule td.wrap { min-width: 6rem }
.schedule td.wrap:first-child { min-width: 14rem }

@media print {
  .screen-only, .shell:has(.schedule) > header { display: none }
  .nicknames a { color: inherit; text-decoration: none }
  .schedule tr, .to-arrange li { break-inside: avoid }
}

/* The timeline */
.timeline {
  position: relative;
  display: grid;
  grid-template-columns: 4rem minmax(0, 1fr);
  row-gap: .35rem;
  align-items: center;
  padding-top: 1.4rem;
  font-size: .8rem;
  direction: ltr;
}
.timeline > span, .axis { color: var(--muted-foreground) }
.lane {
  position: relative;
  height: 1.9rem;
  border-radius: 4px;
  background: color-mix(in srgb, var(--foreground) 5%, transparent);
}
.lane > div {
  position: absolute;
  inset-block: 0;
  box-sizing: border-box;
  overflow: hidden;
  border-inline-end: 1px solid var(--background);
  border-radius: 4px;
  font-weight: 600;
  line-height: 1.9rem;
  text-indent: .4rem;
  text-overflow: ellipsis;
  white-space: nowrap;
}
.lane.stops > div { background: #f1d391; color: #43300a }
.lane.stops > .meeting { background: #b3261e; color: #fff }
.lane.letters > div { background: #1f4f8f; color: #fff }
.lane.letters > .writing { background: #c5d8f2; color: #14335c }
.lane.holidays > div {
  background: repeating-linear-gradient(-45deg, #d9d2c7 0 5px, #ebe6dc 5px 10px);
  color: #3d362d;
}
.lane > div.too-narrow { font-size: 0 }
.axis { display: flex; justify-content: space-between }
.now { position: absolute; inset: 0 0 1.4rem 4rem; pointer-events: none }
.now > div {
  position: absolute;
  inset-block: 0;
  padding-inline-start: .3rem;
  border-inline-start: 2px solid;
  font-weight: 600;
}
.deadlines {
  display: grid;
  grid-template-columns: repeat(auto-fit, minmax(8.2rem, 1fr));
  gap: .75rem .5rem;
  margin: 0;
  overflow-wrap: anywhere;
}
.deadlines dt { font-size: .85rem; font-weight: normal; color: var(--muted-foreground) }
.deadlines dd { margin: 0; font-weight: 600 }
.next-step, .holdup:not(.alert) { font-weight: 600 }

/* Signing in */
.welcome {
  display: grid;
  grid-template-columns: repeat(auto-fit, minmax(min(20rem, 100%), 1fr));
  align-items: center;
  gap: 3rem;
  max-width: 60rem;
  min-height: 85dvh;
  margin-inline: auto;
  padding: 2rem 1.25rem;
}
.welcome h1 { font-size: 2.6rem; line-height: 1.1 }
.welcome .big-top { width: 6rem; height: 6rem; color: var(--primary-text); stroke-width: 1.1 }
.lead { font-size: 1.15rem; color: var(--muted-foreground) }
.steps { display: grid; gap: .5rem }
.steps li::marker { color: var(--primary-text); font-weight: 700 }
.sign-in { width: 100%; max-width: 24rem; margin-inline: auto }
.signed-out { visibility: hidden }
.sign-in-again { width: 26rem; border: 0; background: none; box-shadow: none }
.sign-in-again[open] { display: grid; gap: 1rem }
.sign-in-again > .row { order: -1 }
.sign-in-again::backdrop { background: var(--background) }
fieldset[name=code] { display: contents }
