.log-card { scroll-margin: 12px }

.pager { flex: 0 1 400px; min-width: 0; display: flex; align-items: center; gap: 4px }
.pager input { flex: 1; min-width: 0 }
.pager output { flex: none; min-width: 132px; color: var(--primary-text); font-size: 13px; font-weight: 600; text-align: right; white-space: nowrap }

.log-body { display: grid; grid-template-columns: minmax(0, 1fr) 232px; gap: 12px 16px }

@media (width < 720px) {
  .log-body { grid-template-columns: minmax(0, 1fr) }
}
