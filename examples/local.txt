# Made up: a timer of 3h 7m 13s on London's clocks, which went forward on March 29.
2026-03-27 00:20:34
2026-03-27 03:27:47
2026-03-27 06:35:00
2026-03-27 09:42:13
2026-03-27 12:49:26
2026-03-27 15:56:39
2026-03-27 19:03:52
2026-03-27 22:11:05
2026-03-28 01:18:18
2026-03-28 04:25:31
2026-03-28 07:32:44
2026-03-28 10:39:57
2026-03-28 13:47:10
2026-03-28 16:54:23
2026-03-28 20:01:36
2026-03-28 23:08:49
2026-03-29 03:16:02
2026-03-29 06:23:15
2026-03-29 09:30:28
2026-03-29 12:37:41
2026-03-29 15:44:54
2026-03-29 18:52:07
2026-03-29 21:59:20
2026-03-30 01:06:33
2026-03-30 04:13:46
2026-03-30 07:20:59
2026-03-30 10:28:12
2026-03-30 13:35:25
2026-03-30 16:42:38
2026-03-30 19:49:51
2026-03-30 22:57:04
