figure { margin: 0 }
figcaption { margin: 0 0 .375rem; font-size: .8125rem; color: var(--foreground) }
svg { display: block; width: 100%; height: 3.5rem; cursor: pointer }

.slot { fill: transparent }
.bar { fill: var(--ground) }
.look-crop .bar, .look-border .bar { fill: #8cb055 }
.look-missing .bar { fill: var(--border) }
.pinned .bar { fill: var(--pin) }
.chosen .bar { fill: var(--foreground) }
g:hover .slot, .chosen .slot { fill: var(--border) }
.alley-mark { fill: #a07d4b }
