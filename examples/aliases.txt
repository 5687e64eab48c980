# The drillers confirmed that their site datum is WGS 84.
datum: D_Site_2010 = WGS_1984
