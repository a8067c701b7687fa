SALES REPORT FOR 2026-12                                          Page 1

Region / Branch / Product / Sale                Quantity          Amount
------------------------------------------------------------------------
Region: North
  Branch: Leeds
    Product: Bolts
      2026-12-01  INV-1001                         1,200        1,234.50
      2026-12-09  CRN-0017                           -50          -51.44
    Total for Bolts                                1,150        1,183.06
    Product: Washers
      2026-12-04  INV-1004                           800           64.80
    Total for Washers                                800           64.80
  Total for Leeds                                  1,950        1,247.86

  Branch: York
    Product: Nuts
      2026-12-02  INV-1003                         5,000          425.00
      2026-12-15  INV-1006                           250           21.25
------------------------------------------------------------------------
Carried forward                                    7,200        1,694.11
SALES REPORT FOR 2026-12                                          Page 2

Region / Branch / Product / Sale                Quantity          Amount
------------------------------------------------------------------------
Brought forward                                    7,200        1,694.11
Region (continued): North
  Branch (continued): York
    Product (continued): Nuts
      2026-12-22  INV-1008                         1,000           85.00
    Total for Nuts                                 6,250          531.25
  Total for York                                   6,250          531.25
Total for North                                    8,200        1,779.11

Region: South
  Branch: Brighton
    Product: Hinges, brass
      2026-12-02  INV-1002                            40          318.00
      2026-12-11  INV-1005                            12           95.40
    Total for Hinges, brass                           52          413.40
------------------------------------------------------------------------
Carried forward                                    8,252        2,192.51
SALES REPORT FOR 2026-12                                          Page 3

Region / Branch / Product / Sale                Quantity          Amount
------------------------------------------------------------------------
Brought forward                                    8,252        2,192.51
Region (continued): South
  Branch (continued): Brighton
    Product: Padlocks
      2026-12-18  INV-1007                             6          143.94
    Total for Padlocks                                 6          143.94
  Total for Brighton                                  58          557.34
Total for South                                       58          557.34

GRAND TOTAL                                        8,258        2,336.45
------------------------------------------------------------------------
END OF REPORT
