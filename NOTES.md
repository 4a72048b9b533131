# Notes

## Open questions about the spec
- **Should a long tremor page once, or once for each window?** The spec speaks only of windows, so
  each window that reaches the quorum is an event of its own.
- **Should anyone be paged when too few sites report for a quorum to be possible?** The spec allows
  an alert only on a quorum, so such a window is only logged, as `blind`.
- **Must an alert outlive the process?** The spec asks for no storage, so nothing is saved. An alert
  that's unconfirmed when the process is killed is raised again only if a new run starts before that
  window's deadline.

## Rules that must always hold
1. Nobody is paged unless a quorum of separate sites shook above the threshold in the same window.
2. A site counts once in a window, however many stations it has and however often a packet repeats.
3. A reading that arrives after its deadline is logged as late, and never counts toward any window.
4. When a quorum has shaken, the alert goes out at once. No stalled station holds it up.
5. An alert that's sent again is marked as the same event, so nobody is paged twice for one window.
6. No alert or window is dropped silently, not even when the monitor is stopped.
