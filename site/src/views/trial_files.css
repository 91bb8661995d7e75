.stack { --gap: .5rem }
.stack :global(button) { width: 100% }
