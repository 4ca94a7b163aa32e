household,name,school
H1,Mia Ortiz,Elm Elementary
H1,Leo Ortiz,Oak Middle
H2,Mia Ortiz,Elm Elementary
H3,Zoe Chen,Oak Middle
H4,Amir Haddad,Elm Elementary
H5,Tess Novak,Oak Middle
H6,Ivy Brooks,Ash High
