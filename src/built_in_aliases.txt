# The names that are familiar without --aliases. The names on a line stand for one thing, and
# separate lines stand for different things. So a name that programs use for several things, or
# that only says "unknown" or "local", doesn't belong here.

datum: WGS_1984 = D_WGS_1984 = WGS 84 = WGS84 = World Geodetic System 1984 = World Geodetic System 1984 ensemble
datum: WGS_1972 = D_WGS_1972 = WGS 72 = WGS72 = World Geodetic System 1972
datum: Pulkovo_1942 = D_Pulkovo_1942
datum: Pulkovo_1995 = D_Pulkovo_1995
datum: MONREF_1997 = D_MONREF_1997 = MONREF 97 = MONREF97
datum: Beijing_1954 = D_Beijing_1954
datum: Xian_1980 = D_Xian_1980
datum: China_2000 = D_China_2000 = CGCS2000
datum: Baltic_1977
datum: EGM96_Geoid
datum: EGM2008_Geoid

projection: Transverse_Mercator = Gauss_Kruger = Gauss-Kruger
projection: Lambert_Conformal_Conic_2SP = Lambert_Conformal_Conic
projection: Albers_Conic_Equal_Area = Albers
projection: Equidistant_Conic
projection: Cassini_Soldner = Cassini
projection: Lambert_Azimuthal_Equal_Area
projection: Mercator_1SP
projection: Oblique_Stereographic = Double_Stereographic
projection: Polar_Stereographic

parameter: false_easting
parameter: false_northing
parameter: central_meridian = longitude_of_origin = longitude_of_center = Longitude of natural origin
parameter: latitude_of_origin = latitude_of_center = Latitude of natural origin
parameter: scale_factor = Scale factor at natural origin
parameter: standard_parallel_1 = Latitude of 1st standard parallel
parameter: standard_parallel_2 = Latitude of 2nd standard parallel
parameter: azimuth
parameter: rectified_grid_angle
parameter: vertical_shift
parameter: Direction
