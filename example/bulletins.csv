bulletin,version,issued,schools,text
early-close,1,2027-01-07T09:00:00-06:00,Elm Elementary; Oak Middle,School closes at 1:30 today.
early-close,2,2027-01-07T10:00:00-06:00,Elm Elementary; Oak Middle,"School closes at 12:30 today, not 1:30."
