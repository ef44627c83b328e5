@import "stet/look";
@palette { color: #ffc24a; gray: cool }

html, body { margin: 0; height: 100%; overflow: hidden; background: #0d1019; }
main { display: flex; height: 100dvh; max-width: none; padding: 0; font-size: 14px; }

.map { position: relative; flex: 1; min-width: 0; min-height: 0; overflow: hidden; }
.map canvas { position: absolute; inset: 0; width: 100%; height: 100%; touch-action: none; }
.map .alert { position: absolute; margin: 1rem; }
