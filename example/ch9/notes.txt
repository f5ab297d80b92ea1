# From the March issue
spread p2.svg p3.svg
ad p4.svg
