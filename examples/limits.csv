pressure (psig),silica limit (mg/L)
300,150
450,90
600,40
750,30
900,20
1000,8
1500,2
