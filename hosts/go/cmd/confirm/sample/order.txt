ORDER A7
QX417/08JAN27 LHR-JFK
DIN J 42 VGML 2 KSML 1
DIN Y 210 VGML 9 CHML 4
DIN CREW 12
END
