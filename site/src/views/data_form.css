.data-form { width: min(60rem, 100vw - 1rem); max-width: none }
form { max-width: none }
h3 { margin: 0; font: 500 .875rem var(--font-sans) }

.paste { display: grid; grid-template-columns: minmax(0, 1fr); align-content: start; gap: .25rem }
.paste p { margin: 0; overflow-wrap: anywhere }
textarea { height: 12rem; field-sizing: fixed; font: .8125rem/1.45 ui-monospace, monospace }

.settings { display: flex; flex-wrap: wrap; gap: .75rem }
.settings label { flex: 1 1 9rem; min-width: 0 }
.settings label:first-child { flex-basis: 14rem }
.settings input { width: 100% }
.settings input:invalid { border-color: var(--destructive) }
