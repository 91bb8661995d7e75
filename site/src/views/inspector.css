h2 { overflow-wrap: anywhere }
h2 span { font-weight: 400 }

.facts { display: flex; justify-content: space-between; gap: 1rem; margin: 0; padding: .5rem .75rem; border-radius: var(--radius); background: var(--paper) }
.facts dt { font-size: .75rem; color: var(--muted-foreground) }
.facts dd { margin: 0; font-size: 1rem; font-weight: 600 }

.pin-form { display: flex; flex-flow: row wrap; align-items: center; gap: 0 .5rem }
.pin-form label { display: flex; align-items: center; gap: .375rem }
.pin-form input { width: 4.5rem }
.pin-form button { align-self: center; margin: 0 }
.pin-form small { flex-basis: 100% }
.actions { --gap: .375rem }
