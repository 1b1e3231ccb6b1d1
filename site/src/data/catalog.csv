code,name,kind,pieces_per_box,boxes_per_case,sold_by,pack_price,shelf_pieces,supplier_packs,delivery_days,properties
TUB-100,Aldery Flowline 20,tubing,25,4,case,212.00,735,0,3,drop_factor=20 drops/mL;latex=None;dehp=None;length=230 cm;filter=15 µm;ports=2
TUB-110,Aldery Flowline Slim,tubing,25,6,case,297.00,60,32,3,drop_factor=20 drops/mL;latex=None;dehp=None;length=180 cm;filter=15 µm;ports=2
TUB-120,Aldery Flowline Micro,tubing,25,4,case,248.00,410,30,3,drop_factor=60 drops/mL;latex=None;dehp=None;length=230 cm;filter=15 µm;ports=2
TUB-200,Corvane Clearway,tubing,48,2,case,196.80,0,95,4,drop_factor=20 drops/mL;latex=None;dehp=None;length=230 cm;filter=15 µm;ports=2
TUB-300,Pellam Steadydrip,tubing,40,5,box,94.00,0,150,7,drop_factor=20 drops/mL;latex=None;dehp=None;length=250 cm;filter=15 µm;ports=3
TUB-400,Norwick Infusa,tubing,30,6,case,405.00,0,35,2,drop_factor=20 drops/mL;latex=None;dehp=None;length=230 cm;filter=15 µm;ports=1
TUB-500,Ostrel Monoline,tubing,50,5,case,470.00,0,48,5,drop_factor=20 drops/mL;latex=None;dehp=None;length=230 cm;filter=None;ports=2
TUB-600,Brack Everyday Set,tubing,50,4,case,260.00,0,80,2,drop_factor=20 drops/mL;latex=None;dehp=Present;length=230 cm;filter=15 µm;ports=2
TUB-700,Tessaly Gravity Set,tubing,20,10,case,310.00,0,40,9,drop_factor=20 drops/mL;dehp=None;length=200 cm;filter=15 µm;ports=2
HLD-10,Aldery Snap Holder,holder,10,5,box,64.00,6,20,3,slots=3;material=Plastic
HLD-20,Brack Twin Cradle,holder,12,4,box,81.00,4,15,2,slots=2;material=Plastic
HLD-30,Corvane Wide-Jaw Holder,holder,8,6,box,92.00,2,25,4,slots=3;material=Aluminum
HLD-40,Pellam Multigrip,holder,5,10,box,47.50,0,30,7,slots=4;material=Plastic
CLP-10,Aldery Dovetail Clamp,clamp,4,6,box,58.00,3,20,3,material=Aluminum
CLP-20,Brack Screw Clamp,clamp,6,4,piece,11.25,5,120,2,material=Steel
CLP-30,Corvane Quarter-Turn Clamp,clamp,4,5,box,76.00,1,18,4,material=Aluminum
CAP-10,Aldery Seal Cap,cap,100,10,box,14.00,2400,200,3,disinfectant=None;latex=None
CAP-15,Aldery Swab Cap,cap,200,6,box,52.00,3100,90,3,disinfectant=70% alcohol;latex=None
CAP-20,Corvane Plain Cap,cap,250,4,case,125.00,0,12,4,disinfectant=None;latex=None
CAP-25,Corvane Scrub Cap,cap,150,8,box,43.50,0,80,4,disinfectant=70% alcohol;latex=None
CAP-30,Pellam Port Cap,cap,100,12,box,16.50,0,24,7,disinfectant=None;latex=None
EXT-10,Aldery Extension 30,extension,50,4,box,61.00,900,60,3,light_shield=None;dehp=None;length=30 cm
EXT-20,Norwick Amber Extension,extension,20,5,box,57.00,260,40,2,light_shield=Amber;dehp=None;length=45 cm
EXT-30,Ostrel Extension 40,extension,50,2,box,55.00,0,70,5,light_shield=None;dehp=None;length=40 cm
LIN-100,Brack Softliner 1000,liner,25,2,case,118.00,380,0,2,capacity=1 L;overflow_valve=Fitted;gel=None
LIN-110,Brack Softliner Gel,liner,20,2,case,132.00,15,11,2,capacity=1 L;overflow_valve=Fitted;gel=Solidifier
LIN-200,Corvane Vacpouch 1000,liner,36,3,case,243.00,0,30,4,capacity=1 L;overflow_valve=Fitted;gel=None
LIN-300,Corvane Vacpouch 2000,liner,24,3,case,198.00,0,45,4,capacity=2 L;overflow_valve=Fitted;gel=None
LIN-400,Tessaly Drawbag,liner,50,2,box,99.00,0,50,9,capacity=1 L;overflow_valve=Fitted;gel=None
CAN-10,Brack Round Canister,canister,6,2,piece,27.00,4,60,2,material=Polycarbonate
CAN-20,Corvane Oval Canister,canister,10,2,box,310.00,2,12,4,material=Polycarbonate
CAN-30,Tessaly Tall Canister,canister,4,4,box,96.00,0,25,9,material=Polysulfone
BRK-10,Brack Ring Bracket,bracket,10,2,piece,15.50,3,80,2,material=Steel
BRK-20,Corvane Slide Bracket,bracket,5,4,box,85.00,0,20,4,material=Aluminum
HOS-10,Brack Suction Hose,hose,20,3,case,69.00,840,70,2,bore=7 mm;latex=None;length=180 cm
HOS-20,Tessaly Ribbed Hose,hose,25,2,case,64.00,0,55,9,bore=7 mm;latex=None;length=200 cm
SYR-100,Norwick Entera 60,syringe,30,4,box,28.50,250,0,2,capacity=60 mL;connector=Enteral screw;latex=None;scale=1 mL steps
SYR-200,Pellam Feedwell 60,syringe,25,8,case,204.00,0,14,7,capacity=60 mL;connector=Enteral screw;latex=None;scale=2 mL steps
SYR-300,Ostrel Bolus 60,syringe,40,4,box,35.20,35,22,3,capacity=60 mL;connector=Enteral screw;latex=None;scale=1 mL steps
SYR-400,Brack Cone-Tip 60,syringe,50,4,box,31.00,0,120,2,capacity=60 mL;connector=Cone tip;latex=None;scale=2 mL steps
SYR-500,Norwick Entera 20,syringe,50,4,box,34.00,600,90,2,capacity=20 mL;connector=Enteral screw;latex=None;scale=1 mL steps
FDT-10,Norwick Nasal Tube 12,feeding_tube,10,5,box,88.00,140,40,2,bore=12 Fr;connector=Enteral screw;length=110 cm
FDT-15,Norwick Nasal Tube 6,feeding_tube,10,5,box,94.00,70,25,2,bore=6 Fr;connector=Enteral screw;length=55 cm
FDT-20,Brack Funnel Tube 12,feeding_tube,25,2,box,105.00,0,30,2,bore=12 Fr;connector=Cone tip;length=105 cm
ADP-10,Norwick Bottle Adapter,adapter,100,5,box,39.00,720,35,2,connector=Enteral screw;material=Plastic
ADP-20,Pellam Stepped Adapter,adapter,60,6,box,27.00,0,45,7,connector=Enteral screw;material=Silicone
ELC-100,Ostrel Cardiodot,electrode,60,10,case,96.00,5150,0,5,patients=Adults;latex=None;contact=Snap;gel=Solid;material=Foam
ELC-150,Ostrel Cardiodot Mini,electrode,30,10,case,66.00,1260,40,5,patients=Children;latex=None;contact=Snap;gel=Solid;material=Cloth
ELC-200,Tessaly Tracepad,electrode,50,20,case,148.00,0,9,9,patients=Adults;latex=None;contact=Snap;gel=Wet;material=Cloth
ELC-300,Corvane Pulsetab,electrode,100,40,case,420.00,0,10,4,patients=Adults;latex=None;contact=Tab;gel=Solid;material=Foam
ELC-400,Pellam Offset Dot,electrode,25,40,case,215.00,0,30,7,patients=Adults;latex=None;contact=Offset snap;gel=Wet;material=Foam
LED-10,Ostrel Snap Leads,leads,1,10,piece,54.00,7,90,5,wires=5;length=90 cm
LED-20,Corvane Clip Leads,leads,2,6,box,124.00,0,40,4,wires=5;length=100 cm
CAB-10,Ostrel Trunk Cable,cable,1,5,piece,118.00,3,40,5,wires=5;length=300 cm
CAB-20,Corvane Trunk Cable,cable,1,8,piece,131.00,0,75,4,wires=5;length=270 cm
