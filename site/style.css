@import "stet/look";

/* The build works out the page's colors from this one. `stet doc PAGE-PARTS.look` has the other settings, and the classes. */
@palette { color: #2f6b45; gray: warm }

:root { --font-heading: "Iowan Old Style", "Palatino Linotype", Palatino, Georgia, serif }

.account { display: flex; align-items: center; gap: .5rem; color: inherit; text-decoration: none }

.sign-in { width: 100%; max-width: 24rem; margin-inline: auto }
.signed-out { visibility: hidden }
.sign-in-again { width: 26rem; border: 0; background: none; box-shadow: none }
.sign-in-again[open] { display: grid; gap: 1rem }
.sign-in-again > .row { order: -1 }
.sign-in-again::backdrop { background: var(--background) }
fieldset[name=code] { display: contents }

/* A forest's screens */
main.forest { gap: 1.25rem; padding-top: 1.25rem }
main.forest > header { margin: 0 }
main.forest > header hgroup { display: flex; flex-wrap: wrap; align-items: baseline; gap: 0 1rem }
.sections { display: flex; flex-wrap: wrap; gap: 0 clamp(.8rem, 3vw, 1.5rem); border-bottom: 1px solid var(--border) }
.sections a {
  padding: .5rem 0; border-bottom: 2px solid transparent; white-space: nowrap;
  color: var(--muted-foreground); font-weight: 500; text-decoration: none;
}
.sections a:hover { color: var(--foreground) }
.sections a[aria-current] { border-color: var(--primary); color: var(--foreground) }
.with-aside { max-width: none; display: grid; grid-template-columns: minmax(0, 1fr); gap: 1.5rem; align-items: start }
@media (min-width: 60rem) { .with-aside { grid-template-columns: minmax(0, 1fr) 25rem } }

/* An address is never cut short, since its end may be all that tells two people apart. */
.person { white-space: normal; overflow-wrap: anywhere }
.person .email { display: inline-block; max-width: 100%; color: var(--muted-foreground); font-size: .9em }

.logbook > li { align-items: start }
.logbook p { overflow-wrap: anywhere }
.logbook blockquote {
  margin: .35rem 0; padding: .6rem .9rem; border: 0; border-radius: var(--radius);
  background: var(--muted); color: inherit; white-space: pre-wrap; overflow-wrap: anywhere;
}

@media (max-width: 59.99rem) { .first-on-phone { order: -1 } }
.settings > * { align-content: start }
.explanation { display: grid; gap: .5rem; max-width: 42rem; color: var(--muted-foreground) }
.sections .badge { margin-inline-start: .5rem }

/* The owners' colors keep away from the map's greens, sand and red. Each takes white text. */
.owner-0 { --owner: #2563a8 }
.owner-1 { --owner: #9145ad }
.owner-2 { --owner: #08807a }
.owner-3 { --owner: #b23a78 }
.owner-4 { --owner: #8a5a1c }
.owner-5 { --owner: #6c7016 }
.owner-6 { --owner: #5a55d2 }
.owner-7 { --owner: #56606e }
.owner-name::before {
  content: ""; display: inline-block; width: .7em; height: .7em; margin-inline-end: .45em;
  border-radius: 50%; background: var(--owner);
}

/* The map */
:root {
  --map-ground: light-dark(#eef0e4, #1b211a);
  --map-open: light-dark(#f3dfa6, #d9bf7c);
  --map-open-rim: light-dark(#9a6b14, #8a5f10);
  --map-over: light-dark(#f6b8a6, #e59c88);
  --map-over-rim: light-dark(#b3261e, #f2685c);
}
.map-card { display: grid; grid-template-columns: minmax(0, 1fr); gap: .5rem; padding: 1rem }
.map-card > * { margin-block: 0 }
.stepper { gap: .25rem; flex-wrap: nowrap }
.stepper h2 { margin-inline-end: .5rem; font-variant-numeric: tabular-nums }
.map { overflow: hidden; aspect-ratio: 3 / 2; width: 100%; border-radius: var(--radius); background: var(--map-ground) }
@media (max-width: 40rem) { .map.fitted { aspect-ratio: 1 } }
.map .drawing { display: block; width: 100%; height: 100% }
@media (min-width: 60rem) { .map.fitted { aspect-ratio: auto; height: clamp(23rem, 100dvh - 25.5rem, 34rem) } }
.legend { display: flex; flex-wrap: wrap; gap: .25rem 1rem; color: var(--muted-foreground); font-size: .85rem }
.legend .end { display: flex; flex-wrap: wrap; gap: .25rem 1rem; margin-inline-start: auto }
.swatch::before {
  content: ""; display: inline-block; width: .9em; height: .9em; margin-inline-end: .4em; vertical-align: -.1em;
  border: 1.5px solid var(--map-open-rim); border-radius: 3px; background: var(--map-open);
}
.swatch.dashed::before { height: 0; border-width: 2px 0 0; border-style: dashed; border-color: currentColor; border-radius: 0; background: none; vertical-align: .25em; width: 1.4em }
.swatch.over::before { border-color: var(--map-over-rim); background: var(--map-over) }
.stand-panel { --gap: .75rem }
.stand-panel, .move { scroll-margin-top: 4rem } /* clear of the bar at the top */
.stand-panel h2 { outline: none }
.facts p { margin: 0 0 .25rem }
.own-stands > li { flex-wrap: wrap }
.own-stands > li > div { min-width: 9rem }
.list small { white-space: normal }

/* Joint moves */
.moves { display: grid; grid-template-columns: repeat(auto-fill, minmax(min(22rem, 100%), 1fr)); gap: 1.25rem; align-items: start }
.move { --gap: .75rem; margin: 0 }
.move .list > li { flex-wrap: wrap; align-items: start }
.move .list > li > div { flex: 1 1 0; min-width: 9rem }
.move .shift { margin: .15rem 0 0 1.15em; font-variant-numeric: tabular-nums }
.move-form h2 { outline: none }
.move-form .list > li { align-items: center }
.move-form select { width: auto }
.move-verdict p { margin: 0 }

/* Recording a stand */
.placing { cursor: crosshair }
.pair { display: grid; grid-template-columns: repeat(2, minmax(0, 1fr)); gap: 1rem; align-items: start }
.stands-field { display: grid; gap: .4rem }
.stands-field .field-error { flex-basis: 100%; padding-inline: .45rem }
.suggestion { display: flex; align-items: center; justify-content: space-between; gap: .75rem }
.suggestion :is(button, .button) { flex: none }
.breach, .due-cut { display: grid; gap: .5rem }
.due-cut button { justify-self: start }
.sides label { display: flex; align-items: center; justify-content: space-between; gap: .5rem }
.sides select { flex: none; width: 10.5rem }

/* The table of clearings */
.names { display: inline-flex; flex-wrap: wrap; gap: 0 1rem }
.gauge { display: inline-block; overflow: hidden; width: 6rem; height: .5rem; margin-inline-end: .75rem; border-radius: 1rem; background: var(--muted) }
.gauge > span { display: block; height: 100%; background: var(--map-open-rim) }
.gauge.over > span { background: var(--map-over-rim) }

/* The list of forests */
.forests { display: grid; grid-template-columns: repeat(auto-fill, minmax(min(19rem, 100%), 1fr)); gap: 1.25rem }
.new-forest { align-content: center; border-style: dashed; background: none }
.forests:empty { display: none }
.forests article { position: relative; display: grid; align-content: start; gap: .35rem; margin: 0; padding: 1rem }
.forests article > * { margin: 0 }
.forests article:hover { border-color: var(--primary) }
.forests .map { margin-bottom: .5rem }
.forests h2 a { color: inherit; font: 600 1.3rem var(--font-heading); text-decoration: none; overflow-wrap: anywhere }
.forests h2 a::after { content: ""; position: absolute; inset: 0 }
.forests .status { align-items: baseline; white-space: normal }

/* What a visitor sees */
.welcome { display: grid; gap: 2rem 4rem; align-items: center; align-content: center; max-width: 64rem; min-height: 100dvh; margin-inline: auto; padding: 1.5rem }
@media (min-width: 52rem) { .welcome { grid-template-columns: minmax(0, 1fr) 22rem } }
@media (max-width: 52rem) { .welcome .map { display: none } }
.welcome h1 { font-size: 2.3rem; line-height: 1.1 }
.app-name { display: flex; align-items: center; gap: .5rem; color: var(--primary-text); font-weight: 600 }

/* A card's own padding already sets its buttons off. */
.card > footer { margin-top: 0; padding-top: 0; border: 0 }
