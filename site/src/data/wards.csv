code,Intensive care,Emergency,Surgery,Oncology,Maternity,Pediatrics
TUB-100,42,35,28,22,13,
TUB-120,,,,,,16
HLD-10,24,18,,,,10
HLD-20,,,16,12,,
HLD-30,,,,,8,
CLP-10,24,18,,,,10
CLP-20,,,16,12,,
CLP-30,,,,,8,
CAP-10,,,60,44,26,30
CAP-15,90,70,,,,
EXT-10,20,12,,,,6
EXT-20,,,,10,,
LIN-100,14,10,18,,,
LIN-200,,,,,3,4
CAN-10,16,12,10,,,
CAN-20,,,,,6,8
BRK-10,16,12,10,,,
BRK-20,,,,,6,8
HOS-10,14,10,18,,3,4
SYR-100,30,,12,14,,8
SYR-500,,,,,10,
FDT-10,3,,2,1,,
FDT-15,,,,,1,2
ADP-10,,,,9,5,12
ELC-100,160,220,90,,20,
ELC-150,,,,,,45
LED-10,16,20,10,,4,6
CAB-10,16,20,10,,4,6
