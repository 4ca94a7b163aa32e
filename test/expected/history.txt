early-close: version 2, issued 2027-01-07 10:00:00 (times are UTC-06:00)
> School closes at 12:30 today, not 1:30.
5 homes: 2 reached, 1 outdated, 2 missed

H1: reached with version 2 at 2027-01-07 10:01:04 (text delivered)
  Child     Mia Ortiz (Elm Elementary)
  Child     Leo Ortiz (Oak Middle)
  Guardian  Ana Ortiz: 312-555-0101, ana@example.org
  2027-01-07 09:01:00  v1  s1  Ana Ortiz  text +13125550101  sent
  2027-01-07 09:01:05  v1  s1  Ana Ortiz  text +13125550101  delivered
  2027-01-07 10:01:00  v2  s5  Ana Ortiz  text +13125550101  sent
  2027-01-07 10:01:04  v2  s5  Ana Ortiz  text +13125550101  delivered
  2027-01-07 10:03:30  v2  s5  Ana Ortiz  text +13125550101  confirmed

H2: MISSED
  Child     Mia Ortiz (Elm Elementary)
  Guardian  Ben Ortiz: 312-555-0102, 312-555-0101, ben@example.org
  2027-01-07 09:01:00  v1  s1   someone else  text +13125550101 (shared)  sent
  2027-01-07 09:01:00  v1  s2   Ben Ortiz     text +13125550102           sent
  2027-01-07 09:01:05  v1  s1   someone else  text +13125550101 (shared)  delivered
  2027-01-07 09:01:07  v1  s2   Ben Ortiz     text +13125550102           bounced
  2027-01-07 10:01:00  v2  s5   someone else  text +13125550101 (shared)  sent
  2027-01-07 10:01:00  v2  s6   Ben Ortiz     text +13125550102           sent
  2027-01-07 10:01:04  v2  s5   someone else  text +13125550101 (shared)  delivered
  2027-01-07 10:01:06  v2  s6   Ben Ortiz     text +13125550102           bounced
  2027-01-07 10:03:30  v2  s5   someone else  text +13125550101 (shared)  confirmed
  2027-01-07 10:05:00  v2  s9   Ben Ortiz     email ben@example.org       sent as a fallback (text bounced)
  2027-01-07 10:05:02  v2  s9   Ben Ortiz     email ben@example.org       accepted by the provider
  2027-01-07 10:15:00  v2  s11  Ben Ortiz     call +13125550102           sent as a fallback (email got no result)
  2027-01-07 10:15:50  v2  s11  Ben Ortiz     call +13125550102           voicemail full

H3: OUTDATED, last received version 1 at 2027-01-07 10:12:00 (email delivered)
  Child     Zoe Chen (Oak Middle)
  Guardian  Kim Chen: 312-555-0103, kim@example.org
  Guardian  Wei Chen: 312-555-0103
  2027-01-07 09:01:00  v1  s3  Kim Chen  email kim@example.org  sent
  2027-01-07 10:01:00  v2  s7  Wei Chen  text +13125550103      sent
  2027-01-07 10:01:05  v2  s7  Wei Chen  text +13125550103      delivered
  2027-01-07 10:12:00  v1  s3  Kim Chen  email kim@example.org  delivered

H4: reached with version 2 at 2027-01-07 10:05:45 (call voicemail left)
  Child     Amir Haddad (Elm Elementary)
  Guardian  Rana Haddad: 312-555-0104
  2027-01-07 09:01:00  v1  s4   Rana Haddad  call +13125550104  sent
  2027-01-07 09:01:40  v1  s4   Rana Haddad  call +13125550104  answered
  2027-01-07 10:01:00  v2  s8   Rana Haddad  text +13125550104  sent
  2027-01-07 10:01:06  v2  s8   Rana Haddad  text +13125550104  bounced
  2027-01-07 10:05:00  v2  s10  Rana Haddad  call +13125550104  sent as a fallback (text bounced)
  2027-01-07 10:05:45  v2  s10  Rana Haddad  call +13125550104  voicemail left

H5: MISSED
  Child     Tess Novak (Oak Middle)
  Guardian  none on file
  Nothing was sent.
