@import "stet/look";
@palette { color: #5aa9e6; gray: cool }

:root { --radius: 12px; --font-heading: "Iowan Old Style", Palatino, Georgia, serif; }
html, body { height: 100%; overflow: hidden; background: #101c2e; }
canvas { position: fixed; inset: 0; width: 100%; height: 100%; touch-action: none; cursor: grab; }

.apology { position: fixed; top: 45%; width: 100%; text-align: center; }
.panel { border-radius: 16px; background: #101c2ee8; box-shadow: 0 2px 12px #0004; }

.signs { position: fixed; inset: 6px 8px auto; display: flex; flex-wrap: wrap; gap: 4px 8px; justify-content: center; pointer-events: none; }
.signs .panel { padding: 4px 14px; }
.signs hgroup { display: flex; flex-direction: row; gap: 12px; align-items: baseline; }
.signs h1 { margin: 0; font-size: 17px; line-height: 24px; }
.signs p, .caption p { margin: 0; font-size: 13px; color: #c3d3ea; }
.signs p { line-height: 24px; }
.tally b { color: white; font-variant-numeric: tabular-nums; }

.caption { position: fixed; translate: -50% 10px; width: 42vw; text-align: center; animation: appear 1s; }
.caption.passive { pointer-events: none; }
.caption .row { justify-content: center; margin-bottom: 4px; }
.caption h2 { margin: 0; font-size: 20px; }
@media (orientation: portrait) { .caption { width: 94vw; } }
@keyframes appear { 0%, 60% { opacity: 0; } }

.toolbar { position: fixed; bottom: 8px; left: 50%; translate: -50%; display: flex; gap: 2px; padding: 4px; }
.toolbar > div { display: flex; }
.toolbar > div + div { padding-left: 2px; border-left: 1px solid #fff3; }
.toolbar [aria-pressed="true"] { background: #ffffff2e; }
.toolbar button:has(.paint) { padding-inline: 7px; }
.paint + span { display: none; }
.toolbar .paint { color: var(--paint); fill: var(--paint); scale: 1.2; }
.paint-cherry { --paint: #f5407c; }
.paint-marigold { --paint: #ff8a30; }
.paint-lemon { --paint: #ffdc38; }
.paint-sky { --paint: #22b4f2; }
.paint-violet { --paint: #9d5cf2; }

@media (max-width: 1000px) { .signs h1 { display: none; } }

/* On a phone the buttons keep their words only for screen readers. */
@media (max-width: 720px) {
  .toolbar button { padding-inline: 8px; min-width: 0; }
  .toolbar button:has(.paint) { padding-inline: 5px; }
  .toolbar span { display: none; }
}

@media (max-width: 360px) {
  .toolbar button { padding-inline: 6px; }
  .toolbar button:has(.paint) { padding-inline: 4px; }
}
