$GPHDT,27.4,T*04
$SDDPT,10.8,0.5*6B
$SDDPT,3.6,0.0*52
$SDDPT,15.9,0.5*6F
