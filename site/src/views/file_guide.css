.file-guide { margin: 0; padding: 0; border: 0; font-size: 13px }
summary { width: fit-content; padding: 0; color: var(--primary-text) }
p { max-width: 90ch; margin: 8px 0 }

dl { display: grid; grid-template-columns: auto minmax(0, 1fr); gap: 4px 12px; margin: 0 }
dt, dd { margin: 0; color: inherit; font: inherit }
