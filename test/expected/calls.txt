early-close: version 2, issued 2027-01-07 10:00:00 (times are UTC-06:00)
> School closes at 12:30 today, not 1:30.
5 homes: 2 reached, 1 outdated, 2 missed

H2: MISSED
  Child     Mia Ortiz (Elm Elementary)
  Guardian  Ben Ortiz: 312-555-0102, 312-555-0101, ben@example.org
  Tried     v1 to someone else: text delivered at +13125550101 (shared)
  Tried     v1 to Ben Ortiz: text bounced
  Tried     v2 to someone else: text confirmed at +13125550101 (shared)
  Tried     v2 to Ben Ortiz: text bounced -> email got no result -> call voicemail full

H5: MISSED
  Child     Tess Novak (Oak Middle)
  Guardian  none on file
  Tried     nothing was sent

H3: OUTDATED, last received version 1 at 2027-01-07 10:12:00 (email delivered)
  Child     Zoe Chen (Oak Middle)
  Guardian  Kim Chen: 312-555-0103, kim@example.org
  Guardian  Wei Chen: 312-555-0103
  Tried     v1 to Kim Chen: email delivered
  Tried     v2 to Wei Chen: text delivered
