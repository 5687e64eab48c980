Point,East,North
CP1,650000,4765000
# north pit
CP7,destroyed,
