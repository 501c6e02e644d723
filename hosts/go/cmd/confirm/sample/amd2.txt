AMD A7 2
QX417/08JAN27 LHR-JFK
DIN J =40 VGML =2 ONLY
DIN Y +3
DIN CREW =13
END
