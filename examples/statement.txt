GX gearbox coverage extension
Hours at failure: about 2550.0 (from 2310.0 to 2620.0)
Hour limit: 3000.0

APPROVED

Invoice 7731
  Gearbox: part GB-4410                5,200.00  covered
  Gearbox: part TO-20L                   300.00  covered
  Gearbox: labor                         900.00  covered
  Pump: part HP-220                      700.00  resulting damage
  Pump: labor                            100.00  resulting damage
  Clutch: part CL-90                     800.00  not covered
  Clutch: labor                          500.00  not covered
  Service: part EF-10                    150.00  routine service
  Service: labor                         150.00  routine service
  Split tractor: 10.00 of 15.00 h        800.00  covered
  Split tractor: 5.00 of 15.00 h         400.00  not covered
  Eligible, with its tax and discount  8,400.00

Eligible in all                        8,400.00

Payer               Paid     Share  Goodwill      Owed
Ann Okafor      7,875.00  6,300.00  1,500.00  4,800.00
Prairie Mutual  2,625.00  2,100.00      0.00  2,100.00
