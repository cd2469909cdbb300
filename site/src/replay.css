.slider { display: flex; align-items: center; gap: 0.6rem; white-space: nowrap }
.slider input { width: 9rem; accent-color: var(--gold) }

/* These keep their widths, so that the slider doesn't move while it's being dragged. */
.count { min-width: 5rem; font-weight: 600 }
.slider small, .slider button { width: 3rem; justify-content: start }
.slider small { color: var(--dusk) }
