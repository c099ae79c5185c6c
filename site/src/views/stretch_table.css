.stretches { --row-background: var(--card); max-height: 336px; font-size: 12.5px; white-space: nowrap }
.stretches :global(:is(td, th)) { height: 32px; padding: 0 8px; vertical-align: middle }
.stretches :global(th) { background: var(--card) }

/* The second column sorts by a sail's number, its place in the legend. The table sets numbers to
   the right, but this one shows a name. */
.stretches :global(:is(td, th):nth-child(2)) { text-align: start; font-variant-numeric: normal }
.stretches :global(th:nth-child(2) button) { flex-direction: row }
