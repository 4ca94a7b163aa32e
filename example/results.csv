send,time,result
s1,2027-01-07T15:01:05Z,delivered
s2,2027-01-07T15:01:07Z,bounced
s4,2027-01-07T15:01:40Z,answered
s5,2027-01-07T16:01:04Z,delivered
s7,2027-01-07T16:01:05Z,delivered
s6,2027-01-07T16:01:06Z,bounced
s8,2027-01-07T16:01:06Z,bounced
s5,2027-01-07T16:03:30Z,confirmed
s9,2027-01-07T16:05:02Z,sent
s10,2027-01-07T16:05:45Z,voicemail
s3,2027-01-07T16:12:00Z,delivered
s11,2027-01-07T16:15:50Z,voicemail_full
