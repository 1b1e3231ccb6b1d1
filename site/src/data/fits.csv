code,fits,does_not_fit,source
TUB-100,HLD-10 HLD-20 HLD-30 CAP-10 CAP-15 EXT-10 EXT-20,CAP-20 CAP-25,Storeroom fit register
TUB-110,HLD-20 HLD-30 CAP-10 CAP-15 EXT-10 EXT-20,HLD-10 HLD-40,Aldery data sheet
TUB-120,HLD-10 HLD-20 HLD-40 CAP-10 CAP-15 EXT-10 EXT-30,CAP-20,Storeroom fit register
TUB-200,HLD-30 CAP-20 CAP-25 EXT-10 EXT-20 EXT-30,HLD-10 HLD-20 CAP-10 CAP-15,Corvane data sheet
TUB-300,HLD-20 HLD-30 HLD-40 CAP-15 CAP-30 EXT-10 EXT-20,HLD-10 CAP-10,Pellam data sheet
TUB-400,HLD-10 HLD-30 CAP-10 CAP-25 EXT-10 EXT-20,,Norwick data sheet
TUB-500,HLD-10 HLD-20 HLD-30 CAP-10 CAP-15 EXT-10 EXT-30,EXT-20,Ostrel data sheet
TUB-600,HLD-10 HLD-20 HLD-30 CAP-10 CAP-15 EXT-10 EXT-20,,Brack data sheet
TUB-700,HLD-20,,Tessaly data sheet
HLD-10,CLP-10,CLP-20 CLP-30,Storeroom fit register
HLD-20,CLP-20,CLP-10,Storeroom fit register
HLD-30,CLP-20 CLP-30,CLP-10,Storeroom fit register
HLD-40,CLP-10 CLP-20,,Pellam data sheet
LIN-100,CAN-10 HOS-10 HOS-20,CAN-20,Storeroom fit register
LIN-110,CAN-10 HOS-10,CAN-20,Brack data sheet
LIN-200,CAN-20 HOS-10 HOS-20,CAN-10,Storeroom fit register
LIN-300,HOS-10,CAN-10 CAN-20,Corvane data sheet
LIN-400,CAN-30 HOS-20,CAN-10 HOS-10,Tessaly data sheet
CAN-10,BRK-10,BRK-20,Storeroom fit register
CAN-20,BRK-20,BRK-10,Storeroom fit register
SYR-100,FDT-10 FDT-15 ADP-10 ADP-20,FDT-20,Storeroom fit register
SYR-200,FDT-10 FDT-15 ADP-20,FDT-20 ADP-10,Pellam data sheet
SYR-300,FDT-10 ADP-10,FDT-20,Ostrel data sheet
SYR-400,FDT-20,FDT-10 FDT-15 ADP-10 ADP-20,Brack data sheet
SYR-500,FDT-10 FDT-15 ADP-10,FDT-20,Storeroom fit register
ELC-100,LED-10 LED-20,,Storeroom fit register
ELC-150,LED-10,,Storeroom fit register
ELC-200,LED-10 LED-20,,Tessaly data sheet
ELC-300,LED-20,LED-10,Corvane data sheet
LED-10,CAB-10,CAB-20,Storeroom fit register
LED-20,CAB-20,CAB-10,Corvane data sheet
