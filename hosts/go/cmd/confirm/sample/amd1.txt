AMD A7 1
QX417/08JAN27 LHR-JFK
DIN Y -6 VGML +1
END
