.shares { display: flex; height: 22px; border-radius: 5px; overflow: hidden }
.shares span { flex-basis: 0; background: var(--fate); transition: flex-grow 0.25s }

dl { display: grid; gap: 5px; margin: 0; font-size: 13px }
dl + dl { padding-top: 10px; border-top: 1px solid var(--border) }
dl:last-child { border-top: 3px double var(--input) }
dl div { display: flex; justify-content: space-between }
dt { display: flex; align-items: center; gap: 8px; color: inherit; font-size: inherit; font-weight: inherit }
dd { margin: 0; font-variant-numeric: tabular-nums }
.total { font-weight: 650 }

.swatch { width: 12px; height: 12px; border-radius: 3px; background: var(--fate) }
