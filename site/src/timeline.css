.timeline { --bars: 4.5rem; position: relative; display: flex; margin-top: .6rem; padding-inline: .5rem }
.year { flex: 1 1 0; display: grid; min-width: 0; min-height: 0; padding: 0; gap: 0; border-radius: 4px; grid-template-columns: minmax(0, 1fr) }
.year:hover, .year[aria-pressed=true] { background: var(--accent) }
.bar {
  display: flex; flex-direction: column-reverse; height: var(--bars); padding-inline: 12%;
  border-bottom: 1px solid var(--border);
}
.over .bar { background: color-mix(in srgb, var(--map-over-rim) 22%, transparent); border-bottom-color: var(--map-over-rim) }
.part { flex: none; background: var(--owner); box-shadow: inset 0 1px var(--card); opacity: .8 }
[aria-pressed=true] .part { opacity: 1 }
.tick {
  justify-self: center; height: 1.4rem; padding-inline: .3rem; border-radius: 4px; margin-top: 2px;
  color: var(--muted-foreground); font-size: .75rem; line-height: 1.4rem; font-variant-numeric: tabular-nums;
}
[aria-pressed=true] .tick { position: relative; background: var(--foreground); color: var(--background); font-weight: 600 }
.scale { position: absolute; inset: 0 .5rem auto; height: var(--bars); pointer-events: none }
.limit {
  position: absolute; inset-inline: 0; border-bottom: 1.5px dashed var(--map-over-rim);
  color: var(--map-over-rim); font-size: .75rem; font-weight: 600; text-align: end;
}
