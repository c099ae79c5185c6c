.own-files { gap: 8px; padding-block: 12px; scroll-margin: 12px }
.own-files > header { align-items: center; gap: 8px }
.alert { margin: 0; overflow-wrap: anywhere }

.passages { display: grid; grid-template-columns: repeat(auto-fill, minmax(min(100%, 310px), 1fr)); gap: 6px; max-height: 190px; margin: 0; padding: 0; overflow-y: auto; list-style: none }
.passages li { display: flex; align-items: center; gap: 6px; margin: 0; padding: 5px 4px 5px 10px; border-radius: 8px; background: var(--wash) }
.passages li div { flex: 1; display: grid; overflow-wrap: anywhere }
.passages b { font-size: 13px }
.passages small, .leveling { margin: 0; color: var(--muted-foreground); font-size: 12px }
