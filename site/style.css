@import "stet/look";
@palette { color: #e9c47a; gray: cool }

:root { color-scheme: dark }

main { max-width: 1200px; margin-inline: auto }

.stage { position: relative; aspect-ratio: 1200 / 580 }
.stage > * { position: absolute; inset: 0; width: 100%; height: 100% }
