.stack { --gap: .5rem }
.stack :global(button) { width: 100% }

.unsaved { width: min(32rem, 100vw - 1rem) }
.unsaved h2 { overflow-wrap: anywhere }
