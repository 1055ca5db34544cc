@import "stet/look";
@palette { color: #5aa9e6; gray: cool }

:root { --radius: 12px; --font-heading: "Iowan Old Style", Palatino, Georgia, serif; }
html, body { height: 100%; overflow: hidden; background: #101c2e; }
canvas { position: fixed; inset: 0; width: 100%; height: 100%; touch-action: none; cursor: grab; }

.panel { position: fixed; border-radius: 16px; background: #101c2ee8; box-shadow: 0 2px 12px #0004; }
.toolbar { bottom: 8px; left: 50%; translate: -50%; display: flex; gap: 2px; padding: 4px; }
