send,time,bulletin,version,guardian,channel,to
s1,2027-01-07T09:01:00-06:00,early-close,1,G1,text,+13125550101
s2,2027-01-07T09:01:00-06:00,early-close,1,G2,text,+13125550102
s3,2027-01-07T09:01:00-06:00,early-close,1,G3,email,kim@example.org
s4,2027-01-07T09:01:00-06:00,early-close,1,G5,call,+13125550104
s5,2027-01-07T10:01:00-06:00,early-close,2,G1,text,+13125550101
s6,2027-01-07T10:01:00-06:00,early-close,2,G2,text,+13125550102
s7,2027-01-07T10:01:00-06:00,early-close,2,G4,text,+13125550103
s8,2027-01-07T10:01:00-06:00,early-close,2,G5,text,+13125550104
s9,2027-01-07T10:05:00-06:00,early-close,2,G2,email,ben@example.org
s10,2027-01-07T10:05:00-06:00,early-close,2,G5,call,+13125550104
s11,2027-01-07T10:15:00-06:00,early-close,2,G2,call,+13125550102
