# crsdiff

Compares coordinate systems that are written in well-known text (WKT 1, as in a .prj file).
