.tab-bar { display: flex; flex-wrap: wrap; align-items: center; justify-content: space-between; gap: .5rem 1rem; margin-bottom: .75rem }
.progress { display: flex; flex-wrap: wrap; align-items: center; gap: .25rem .75rem; color: var(--muted-foreground) }
progress { width: 9rem }
