ul { margin: 0; padding: 0; list-style: none }
li { margin: .625rem 0 0; padding-top: .625rem; border-top: 1px solid var(--border) }
h3 { display: flex; align-items: center; justify-content: space-between; margin: 0; font: 600 .875rem var(--font-sans) }
p { margin: .25rem 0; overflow-wrap: anywhere }
.extent { margin-top: 0; font-size: .8125rem }
.row { --gap: .375rem; margin-top: .375rem }

.notes { margin-top: .75rem; padding: .5rem .75rem .25rem; border-radius: var(--radius); background: var(--paper) }
.notes p { font-style: italic }
