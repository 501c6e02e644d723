ORDER A7
QX417/08JAN27 LHR-JFK
DIN J 42 KSML 1
DIN Y 200 VGML 9
BRK CREW 12
QX417/09JAN27 LHR-JFK
DIN Y 180
QX90/08JAN27 LHR-SIN
BRK CREW 10
DIN CREW 10
DIN Y 150 VGML 3 CHML 4
END
