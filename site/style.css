@import "stet/look";
@palette { color: #ffc24a; gray: cool }

html, body { margin: 0; height: 100%; overflow: hidden; background: #0d1019; }
main { display: flex; height: 100dvh; max-width: none; padding: 0; font-size: 14px; }

.map { position: relative; flex: 1; min-width: 0; min-height: 0; overflow: hidden; container-type: size; }
.map canvas { position: absolute; inset: 0; width: 100%; height: 100%; touch-action: none; outline-offset: -3px; }
.map .alert { position: absolute; margin: 1rem; }

/* A label is --dx and --dy from the point that it names, but stops at the map's edges. In a
   translate, 100% is the label's own size, and 100cqw by 100cqh is the map's. */
.map span {
  position: absolute; top: 0; left: 0; pointer-events: none; user-select: none; font-size: 11px;
  translate:
    clamp(0px, var(--x) * 1cqw + var(--dx), 100cqw - 100%)
    clamp(0px, var(--y) * 1cqh + var(--dy), 100cqh - 100%);
}
.name { --dx: 1.2em; --dy: -2.3em; color: #c9d2ea; text-shadow: 0 0 3px black, 0 0 3px black; }
.hold { --dx: -50%; --dy: 3em; padding: 0 0.6em; border-radius: 1em; color: #201400; background: #ffd470; }

aside { --gap: 0.5rem; flex: 0 0 min(17rem, 70%); padding: 0.75rem 1.25rem; overflow: auto; background: #0d1019; }
aside > * { flex: none; }
aside .alert { position: sticky; top: 0; z-index: 1; background: #33250f; }
h1 { font-size: 1.25rem; }
.score strong { display: block; font-size: 3.25rem; line-height: 1.1; color: #ffd470; }
.tools { display: grid; grid-template-columns: repeat(auto-fit, minmax(4.25rem, 1fr)); gap: 0.4rem; }
.tools button { padding-inline: 0; }
.tools [aria-pressed="true"] { color: #201400; background: #ffd470; }
.hint { min-height: 3lh; }
dl { display: grid; grid-template-columns: 1fr auto; gap: 0.3rem; font-variant-numeric: tabular-nums; }
dd { margin: 0; text-align: right; }
.used { color: #ffd470; }
.stored { color: #7fd8ff; }
.heat { color: #ff7a55; }

/* The row has room for two lines, so nothing moves when the words change. */
.meter { display: flex; align-items: center; gap: 0.4rem; min-height: 2lh; line-height: 1.1; }
.meter p { flex: 1; margin: 0; font-size: 13px; font-variant-numeric: tabular-nums; }
.meter button { padding-inline: 0.4rem; }

.trial { --gap: 0.5rem; padding-top: 0.5rem; border-top: 1px solid var(--border); }
.trial progress { flex: 1; width: 0; min-width: 1.5rem; }
.trial [role="status"]:not(:empty) { flex: 1 1 7rem; font-size: 12px; line-height: 1.25; }
.share strong { font-size: 1.75rem; line-height: 1.1; color: #ffd470; }
.difference { font-size: 12px; color: #9fc4ff; }
.share .difference { display: inline; font-size: 1rem; font-weight: 600; }
:is(dd, td) .difference { display: block; line-height: 1.1; }
.trial .row { --gap: 0.4rem; }
.trial .small { padding-inline: 0.4rem; }
.trial table { font-size: 12px; --row-background: #0d1019; }
.trial :is(th, td) { padding: 0.3rem 0.2rem; white-space: normal; font-size: inherit; }

@media (orientation: portrait) {
  main { flex-direction: column; }
  aside { flex-basis: 55%; }
  .name { display: none; }
}
