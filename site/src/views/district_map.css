.map { position: relative; width: 100%; max-width: 24rem; margin-inline: auto; aspect-ratio: 4 / 3.753; container-type: inline-size }

.tile { display: grid; gap: 0.1rem; place-content: center; line-height: 1.1; text-align: center; white-space: normal }
.map .tile { position: absolute; width: 25%; height: 30.77%; padding: 0 2cqw; font-size: 3.7cqw }

.map .tile, .map .tile::before { clip-path: polygon(50% 0, 100% 25%, 100% 75%, 50% 100%, 0 75%, 0 25%) }
.tile::before { content: ""; position: absolute; inset: 2.5px 2px; z-index: -1; background-color: var(--tint) }
.tile span { color: var(--tone); font-size: 0.92em }

/* The hexagon would clip an outline, so the tile's own background is its ring. */
.tile:hover { background: var(--tone) }
.tile:focus-visible { background: var(--foreground) }
.tile:focus-visible b { text-decoration: underline }
.tile[aria-pressed="true"]::before { background-color: var(--tone) }
.tile[aria-pressed="true"] :is(b, span) { color: var(--card) }

.silence-mark { flex: none; width: 1.25em; border-radius: 50%; background: var(--foreground); color: var(--card); font-style: normal; font-weight: 700; line-height: 1.25; text-align: center }
.map .silence-mark { position: absolute; top: 1.9cqw; left: 50%; translate: -50% }

.tiles { display: grid; grid-template-columns: repeat(auto-fill, minmax(5.8rem, 1fr)); gap: 1px }
.tiles .tile { position: relative; isolation: isolate; height: auto; min-height: 3rem; padding: 0.75rem 0.4rem 0.5rem; border-radius: 8px; font-size: 0.8rem; overflow-wrap: anywhere }
.tiles .tile::before { inset: 2px; border-radius: 6px }
.tiles .silence-mark { position: absolute; top: 0; right: 0; font-size: 0.7rem }
