time,player,points
2027-01-07 20:01:14,Bob,2
2027-01-07 20:01:21,Bob,1
2027-01-07 20:01:38,Ann,8
2027-01-07 20:01:44,Bob,6
2027-01-07 20:01:56,Bob,8
2027-01-07 20:02:50,Ann,2
2027-01-07 20:02:56,Bob,1
2027-01-07 20:03:06,Bob,2
2027-01-07 20:03:12,Ann,1
2027-01-07 20:03:22,Ann,1
2027-01-07 20:03:30,Bob,6
2027-01-07 20:03:32,Bob,2
2027-01-07 20:03:42,Ann,2
2027-01-07 20:03:43,Ann,6
2027-01-07 20:03:45,Ann,1
2027-01-07 20:03:56,Ann,4
2027-01-07 20:03:57,Ann,2
2027-01-07 20:03:59,Ann,1
2027-01-07 20:04:01,Ann,-2
2027-01-07 20:05:07,Bob,2
2027-01-07 20:05:15,Ann,2
2027-01-07 20:05:21,Ann,2
2027-01-07 20:05:23,Ann,-2
2027-01-07 20:05:25,Bob,2
2027-01-07 20:05:39,Ann,1
2027-01-07 20:05:43,Bob,1
2027-01-07 20:06:03,Ann,12
2027-01-07 20:06:09,Bob,3
2027-01-07 20:06:18,Bob,2
2027-01-07 20:07:13,Ann,2
2027-01-07 20:07:17,Bob,2
2027-01-07 20:07:24,Ann,1
2027-01-07 20:07:35,Bob,1
2027-01-07 20:07:40,Ann,1
2027-01-07 20:08:04,Bob,17
2027-01-07 20:08:20,Ann,4
2027-01-07 20:08:22,Ann,2
2027-01-07 20:08:23,Ann,2
2027-01-07 20:08:24,Ann,2
2027-01-07 20:08:37,Ann,2
2027-01-07 20:08:38,Ann,2
2027-01-07 20:08:39,Ann,1
2027-01-07 20:09:36,Bob,3
2027-01-07 20:09:48,Ann,1
2027-01-07 20:10:01,Ann,4
2027-01-07 20:10:29,Bob,16
2027-01-07 20:10:36,Bob,6
2027-01-07 20:11:40,Ann,2
2027-01-07 20:11:50,Ann,1
2027-01-07 20:11:58,Ann,3
2027-01-07 20:12:04,Bob,4
2027-01-07 20:12:17,Ann,14
2027-01-07 20:12:31,Ann,9
2027-01-07 20:13:41,Ann,2
2027-01-07 20:13:47,Ann,2
2027-01-07 20:13:52,Bob,3
2027-01-07 20:14:09,Ann,14
2027-01-07 20:14:22,Bob,4
2027-01-07 20:14:30,Bob,4
2027-01-07 20:15:34,Bob,2
2027-01-07 20:15:48,Bob,3
2027-01-07 20:15:53,Ann,1
2027-01-07 20:16:13,Bob,8
2027-01-07 20:16:28,Ann,6
2027-01-07 20:16:29,Ann,2
