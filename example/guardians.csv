guardian,household,name,phone,email
G1,H1,Ana Ortiz,312-555-0101,ana@example.org
G2,H2,Ben Ortiz,312-555-0102; 312-555-0101,ben@example.org
G3,H3,Kim Chen,312-555-0103,kim@example.org
G4,H3,Wei Chen,312-555-0103,
G5,H4,Rana Haddad,312-555-0104,
G6,H6,Joy Brooks,312-555-0106,
