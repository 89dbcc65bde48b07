# Four days on London's clocks, one of which had 23 hours.
2026-03-27 00:00:00,2026-03-31 00:00:00
