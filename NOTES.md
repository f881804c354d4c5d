# Notes

## Open questions
- **What is a gap in the log?** A log of kinds and times can't say that lines are missing. I take
  a gap to be an unusually long silence, a damaged line, or the time before the first line or after
  the last. So a real lull may be excluded, and a few lines that a busy logger dropped go unnoticed.
- **Is every process a worker?** I take any process of the server's to be one. So if invoices start
  a helper that lives long enough to be sampled, the window in which it ends is excluded.

## Rules that must always hold
1. Each request counts as exactly one request, across the windows that it spans and no others.
2. No cost is negative, and nor is the idle baseline.
3. Kinds that always occur in the same proportion are reported together, and never given separate
   costs that the data can't support.
4. A window in which a worker disappeared, or the log has a gap, never affects a cost.
5. Every window is either used or counted as excluded.
6. A predicted load never treats a kind that wasn't measured as free.
