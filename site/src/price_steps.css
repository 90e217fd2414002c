.price-steps { display: grid; gap: .4rem; margin: 0 }
figcaption { margin: 0; color: var(--muted-foreground); font-size: inherit }
ol { display: grid; grid-auto-columns: 1fr; grid-auto-flow: column; gap: 3px; margin: 0; padding: 0; overflow-x: auto; list-style: none }
li { margin: 0; color: var(--muted-foreground); font-size: .82rem; text-align: center; white-space: nowrap }
li:first-child { color: var(--held); font-weight: 600 }
.track { display: grid; align-items: end; grid-template-rows: 6rem; margin-block: 1.5rem .3rem }
.bar { min-height: 3px; border-radius: 6px 6px 0 0; background: color-mix(in srgb, var(--held) 24%, var(--card)) }
.bar b { display: block; translate: 0 -1.4rem; color: var(--foreground) }
li:first-child .bar { background: var(--held) }
