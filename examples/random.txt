# Made up: random dropouts, with no rhythm.
2026-03-02T03:58:41Z
2026-03-02T04:17:41Z
2026-03-02T05:06:08Z
2026-03-02T07:08:58Z
2026-03-02T08:25:10Z
2026-03-02T14:30:34Z
2026-03-02T18:03:47Z
2026-03-02T19:14:55Z
2026-03-02T20:06:28Z
2026-03-03T07:34:44Z
2026-03-03T09:41:00Z
2026-03-03T18:18:03Z
2026-03-04T00:57:18Z
2026-03-04T16:36:24Z
2026-03-04T19:15:10Z
2026-03-05T04:32:13Z
2026-03-05T12:26:25Z
2026-03-05T14:54:53Z
2026-03-05T16:30:31Z
2026-03-05T19:45:36Z
2026-03-05T21:13:29Z
2026-03-06T04:07:00Z
2026-03-06T09:43:31Z
2026-03-06T10:58:10Z
2026-03-06T19:25:47Z
2026-03-06T19:44:12Z
2026-03-06T23:20:24Z
2026-03-08T03:25:58Z
2026-03-08T03:28:51Z
2026-03-08T05:59:26Z
2026-03-08T08:41:03Z
2026-03-08T09:27:25Z
2026-03-08T13:39:49Z
2026-03-08T20:26:06Z
2026-03-08T21:53:35Z
2026-03-08T23:36:01Z
2026-03-09T00:13:58Z
2026-03-09T00:53:09Z
2026-03-09T06:46:11Z
2026-03-09T07:19:10Z
2026-03-09T08:24:33Z
2026-03-09T08:52:53Z
2026-03-09T08:54:04Z
2026-03-09T12:03:02Z
2026-03-09T21:43:40Z
2026-03-09T22:23:02Z
2026-03-10T09:12:32Z
2026-03-10T12:34:33Z
2026-03-10T15:14:00Z
2026-03-10T17:03:51Z
2026-03-10T19:09:00Z
2026-03-10T21:49:32Z
2026-03-11T00:02:49Z
2026-03-11T00:12:02Z
2026-03-11T02:27:04Z
2026-03-11T03:36:02Z
2026-03-11T04:09:59Z
2026-03-11T15:03:54Z
2026-03-11T19:19:06Z
2026-03-11T22:23:50Z
2026-03-11T23:50:45Z
