# Made up: two branches on a timer of 7h 30m, one on 10h 57m 13s, and one with no timer.
2026-03-02T00:56:56Z,York
2026-03-02T02:10:01Z,Leeds
2026-03-02T08:27:08Z,York
2026-03-02T09:40:16Z,Leeds
2026-03-02T10:33:40Z,Hull, Dock & Quay
2026-03-02T15:56:53Z,York
2026-03-02T17:10:15Z,Leeds
2026-03-02T21:30:45Z,Hull, Dock & Quay
2026-03-02T23:17:11Z,Bath
2026-03-02T23:27:05Z,York
2026-03-03T00:39:57Z,Leeds
2026-03-03T05:39:48Z,Hull, Dock & Quay
2026-03-03T06:56:52Z,York
2026-03-03T08:10:12Z,Leeds
2026-03-03T08:28:04Z,Hull, Dock & Quay
2026-03-03T14:26:54Z,York
2026-03-03T15:40:04Z,Leeds
2026-03-03T19:25:18Z,Hull, Dock & Quay
2026-03-03T21:57:03Z,York
2026-03-03T23:10:12Z,Leeds
2026-03-04T01:18:27Z,Bath
2026-03-04T12:57:09Z,York
2026-03-04T14:10:01Z,Leeds
2026-03-04T15:30:10Z,Bath
2026-03-04T17:19:33Z,Hull, Dock & Quay
2026-03-04T17:22:43Z,Bath
2026-03-04T20:27:02Z,York
2026-03-04T21:40:01Z,Leeds
2026-03-05T03:57:00Z,York
2026-03-05T04:16:46Z,Hull, Dock & Quay
2026-03-05T05:10:13Z,Leeds
2026-03-05T11:26:58Z,York
2026-03-05T12:39:57Z,Leeds
2026-03-05T18:56:51Z,York
2026-03-05T20:09:59Z,Leeds
2026-03-05T21:46:45Z,Bath
2026-03-06T01:12:46Z,Bath
2026-03-06T02:04:26Z,Bath
2026-03-06T02:11:26Z,Hull, Dock & Quay
2026-03-06T02:26:52Z,York
2026-03-06T03:40:15Z,Leeds
2026-03-06T09:57:07Z,York
2026-03-06T11:09:57Z,Leeds
2026-03-06T13:08:44Z,Hull, Dock & Quay
2026-03-06T17:26:56Z,York
2026-03-06T18:40:05Z,Leeds
2026-03-08T06:57:01Z,York
2026-03-08T08:10:00Z,Leeds
2026-03-08T08:57:29Z,Hull, Dock & Quay
2026-03-08T13:48:02Z,Leeds
2026-03-08T15:40:12Z,Leeds
2026-03-08T19:54:30Z,Hull, Dock & Quay
2026-03-08T21:45:52Z,Leeds
2026-03-08T21:57:02Z,York
2026-03-08T22:35:38Z,Leeds
2026-03-08T23:10:10Z,Leeds
2026-03-09T05:27:06Z,York
2026-03-09T06:40:06Z,Leeds
2026-03-09T06:58:24Z,Hull, Dock & Quay
2026-03-09T12:57:09Z,York
2026-03-09T14:10:09Z,Leeds
2026-03-09T17:49:00Z,Hull, Dock & Quay
2026-03-09T20:26:53Z,York
2026-03-09T21:23:38Z,Bath
2026-03-09T21:40:14Z,Leeds
2026-03-10T03:57:06Z,York
2026-03-10T04:35:12Z,Bath
2026-03-10T04:46:16Z,Hull, Dock & Quay
2026-03-10T05:10:15Z,Leeds
2026-03-10T11:26:57Z,York
2026-03-10T12:40:07Z,Leeds
2026-03-10T15:43:30Z,Hull, Dock & Quay
2026-03-10T18:57:03Z,York
2026-03-10T20:09:57Z,Leeds
2026-03-11T00:08:36Z,Bath
2026-03-11T02:40:40Z,Hull, Dock & Quay
2026-03-11T03:40:16Z,Leeds
2026-03-11T09:57:07Z,York
2026-03-11T11:10:02Z,Leeds
2026-03-11T13:37:51Z,Hull, Dock & Quay
2026-03-11T17:27:03Z,York
2026-03-11T18:40:07Z,Leeds
2026-03-11T19:51:40Z,Bath
