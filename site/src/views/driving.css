label { flex: 0 1 auto; gap: .125rem; font-size: .8125rem }

line { stroke: var(--track); stroke-width: 2.5; stroke-linecap: round }
.track { --track: light-dark(#ddd3bb, #4d4633) }
.pass path { fill: var(--track) }
.pass text { font-size: 9.5px; font-weight: 600; fill: var(--foreground) }
.pass.right path { rotate: 90deg }
.pass.down path { rotate: 180deg }
.pass.left path { rotate: 270deg }
.pass.first path { fill: var(--primary); scale: 1.25 }
.pass.first text { fill: var(--primary-foreground) }
