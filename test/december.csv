region,branch,product,date,invoice,quantity,amount
North,Leeds,Bolts,2026-12-01,INV-1001,1200,1234.50
South,Brighton,"Hinges, brass",2026-12-02,INV-1002,40,318.00
North,York,Nuts,2026-12-02,INV-1003,5000,425.00
North,Leeds,Washers,2026-12-04,INV-1004,800,64.80
North,Leeds,Bolts,2026-12-09,CRN-0017,-50,-51.44
South,Brighton,"Hinges, brass",2026-12-11,INV-1005,12,95.40
North,York,Nuts,2026-12-15,INV-1006,250,21.25
South,Brighton,Padlocks,2026-12-18,INV-1007,6,143.94
North,York,Nuts,2026-12-22,INV-1008,1000,85.00
