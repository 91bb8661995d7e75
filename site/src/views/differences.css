p { flex: 1 1 20rem; margin: 0 }
label { display: flex; flex: none; align-items: center; gap: .5rem }
select { width: auto }
.star { display: inline; width: 1rem; height: 1rem; margin-inline-end: .375rem; vertical-align: -.1875rem; color: var(--primary-text); fill: currentColor }
