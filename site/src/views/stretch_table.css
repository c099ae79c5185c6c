.stretches { --row-background: var(--card); max-height: 336px; font-size: 12.5px; white-space: nowrap }
.stretches :global(:is(td, th)) { height: 32px; padding: 0 8px; vertical-align: middle }
.stretches :global(th) { background: var(--card) }
