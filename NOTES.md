# Notes

## Open questions
- **What is a shuffle?** Reordering the gaps between dropouts would leave a perfect rhythm as it
  was, so a shuffle here scatters the bursts of dropouts at random over the monitored time.
- **What does it take to beat the shuffles?** A higher score than every one of them. A tie loses.
- **What about a dropout outside every monitored span?** The two files then disagree. It's drawn,
  since every event must be, but it isn't scored, and the summary counts it.

## Rules that must always hold
1. Every dropout appears exactly once on the spiral, at its own time.
2. Time that nobody monitored is blank, and time that somebody monitored isn't.
3. No rhythm is announced unless it beats every shuffled record.
4. When a period and its multiples explain the same dropouts, I'm told the true spacing.
5. My monitoring hours, a flapping link or rounded times don't pass for a rhythm.
6. The same files and seed give the same chart.
