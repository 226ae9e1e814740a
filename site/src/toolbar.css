.toolbar, .group { display: flex; flex-wrap: wrap; align-items: center; gap: 6px }
.toolbar { justify-content: space-between; gap: 8px 16px; padding: 7px 12px }
.levers { column-gap: 16px }
.handbrake[aria-pressed="true"] { background: var(--ink); color: var(--brake) }
.playback { gap: 0 }

/* These have fixed widths, so that no button moves when their words change. */
#chosen { width: 4.7rem }
.pause { width: 5.4rem }

input { width: 8rem }

@media (max-width: 560px) {
  .group { width: 100% }
  .group > button, .segmented, .segmented > button { flex: 1 }
  .levers span { width: 3.5rem }
  input { width: calc(100% - 5.5rem) }
}
