Order calendar
Order on    Arrives     Supplier           Item               Cases  Early
2027-01-11  2027-01-18  Northline Medical  Exam gloves           28     20
                                           Saline 1 L            77     52
2027-01-11  2027-01-18  Polar Pharma       Insulin pens           7      4
                                           Blood agar plates      5      2
2027-01-25  2027-02-01  Polar Pharma       Insulin pens           7      4
                                           Blood agar plates      5      2
2027-02-01  2027-02-08  Northline Medical  Exam gloves           41     29
                                           Saline 1 L           108     78
2027-02-08  2027-02-15  Polar Pharma       Insulin pens           9      6
                                           Blood agar plates      8      5

Deliveries
Arrives     Supplier              Goods  Charge
2027-01-11  Polar Pharma         190.00  180.00
2027-01-18  Northline Medical  4,161.50  120.00
2027-01-18  Polar Pharma       3,345.00  180.00
2027-02-01  Polar Pharma       3,345.00  180.00
2027-02-08  Northline Medical  5,944.00  120.00
2027-02-15  Polar Pharma       4,450.00  180.00

Both plans
                         Old plan   New plan     Change
Trucks                         15          6         -9
Delivery charges         2,280.00     960.00  -1,320.00
Holding                    128.40     392.30    +263.90
Waste                       78.75      78.75       0.00
Total                    2,487.15   1,431.05  -1,056.10
Purchases               21,245.50  21,245.50       0.00
Units wasted                   30         30          0
Cold room peak, liters     92.000    184.000    +92.000

Stock under the new plan, in units
Item               Opening  Received    Used  Wasted  Closing
Exam gloves         15,000    69,000  80,000       0    4,000
Saline 1 L             450     2,220   2,530      30      110
Insulin pens           130       575     665       0       40
Blood agar plates       60     2,000   2,000       0       60
