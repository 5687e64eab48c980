# name,east,north,height
CP1,650000,4765000,1160.2
CP2,652151.871,4768346.866,1171.9
