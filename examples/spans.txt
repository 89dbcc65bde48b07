# Ten days of monitoring, with three gaps.
2026-03-02T00:00:00Z,2026-03-04T04:46:40Z
2026-03-04T12:00:00Z,2026-03-07T00:00:00Z
2026-03-08T02:23:20Z,2026-03-10T00:00:00Z
2026-03-10T01:30:00Z,2026-03-12T00:00:00Z
