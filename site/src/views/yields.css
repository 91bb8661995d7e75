.stats > div { padding-top: 0; border-top: 0 }
.mean { font-weight: 700 }

.spread { position: relative; display: block; height: 1.25rem; margin-inline: .5rem; background: linear-gradient(var(--border) 0 0) center / 100% 1px no-repeat }
.spread i { position: absolute; top: 50%; translate: -50% -50% }
.dot { width: .5625rem; height: .5625rem; border-radius: 50%; background: var(--gold); opacity: .75 }
.own-mean { width: 4px; height: 1.125rem; border-radius: 2px; background: var(--primary-text) }
.trial-mean { height: 2.25rem; border-left: 1px dashed var(--muted-foreground) }
