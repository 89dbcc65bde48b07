# Made up: a timer of 5h 17m 23s, with 90s of jitter and some misses, among random dropouts.
2026-03-02T01:03:30Z
2026-03-02T06:22:48Z
2026-03-02T09:17:14Z
2026-03-02T11:40:37Z
2026-03-02T16:30:23Z
2026-03-02T16:58:19Z
2026-03-02T17:36:56Z
2026-03-02T21:37:41Z
2026-03-02T22:16:23Z
2026-03-03T00:04:47Z
2026-03-03T00:55:17Z
2026-03-03T03:32:56Z
2026-03-03T08:51:49Z
2026-03-03T12:59:33Z
2026-03-03T14:06:12Z
2026-03-03T14:06:37Z
2026-03-03T14:07:22Z
2026-03-03T18:06:14Z
2026-03-03T19:52:43Z
2026-03-03T21:33:08Z
2026-03-03T23:10:54Z
2026-03-04T03:10:42Z
2026-03-04T13:40:32Z
2026-03-04T13:59:12Z
2026-03-04T16:36:10Z
2026-03-04T21:53:00Z
2026-03-04T22:25:28Z
2026-03-04T23:07:05Z
2026-03-05T03:08:27Z
2026-03-05T06:56:57Z
2026-03-05T08:27:47Z
2026-03-05T13:43:41Z
2026-03-05T17:12:32Z
2026-03-05T19:00:49Z
2026-03-06T00:18:39Z
2026-03-06T05:08:59Z
2026-03-06T10:59:28Z
2026-03-06T12:46:12Z
2026-03-06T16:11:17Z
2026-03-06T20:05:38Z
2026-03-06T21:30:06Z
2026-03-08T10:29:53Z
2026-03-08T15:46:23Z
2026-03-08T21:03:39Z
2026-03-09T01:05:57Z
2026-03-09T02:21:01Z
2026-03-09T04:53:05Z
2026-03-09T07:43:41Z
2026-03-09T09:27:43Z
2026-03-09T12:57:43Z
2026-03-09T17:26:44Z
2026-03-09T18:15:47Z
2026-03-09T23:33:19Z
2026-03-10T04:16:21Z
2026-03-10T04:51:35Z
2026-03-10T05:41:32Z
2026-03-10T10:07:09Z
2026-03-10T15:23:50Z
2026-03-10T15:57:58Z
2026-03-10T19:43:32Z
2026-03-10T20:41:05Z
2026-03-11T01:59:53Z
2026-03-11T02:01:18Z
2026-03-11T09:41:50Z
2026-03-11T12:01:57Z
2026-03-11T12:33:07Z
2026-03-11T14:11:32Z
2026-03-11T15:02:37Z
2026-03-11T17:54:28Z
2026-03-11T21:25:57Z
2026-03-11T23:10:14Z
