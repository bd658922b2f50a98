hole,from,to,au
DH-01,40,41,<0.01
DH-01,41,42.5,3.20
DH-01,42.5,44,6.85
DH-01,44,45,0.12
DH-01,45,46,0.30
DH-01,46,47,1.40
DH-01,47,48.2,2.10
DH-01,48.2,49,NR
DH-01,49,50,4.75
DH-01,50,51,0.45
DH-01,51,52,0.08
DH-02,10,11,0.20
DH-02,11,12,0.90
DH-02,12,13.5,1.65
DH-02,13.5,15,0.04
