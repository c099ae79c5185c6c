.log-card { scroll-margin: 12px }

.pager { flex: 1 1 340px; display: flex; align-items: center; gap: 4px }
.pager input { flex: 1; min-width: 0 }
.pager output { width: 132px; color: var(--primary-text); font-size: 13px; font-weight: 600; text-align: right; white-space: nowrap }
