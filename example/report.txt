The group keeps its certificate.

Members with a lapse that fails the group  0
Unreliable inspectors                      1
Audited members with a missed lapse        2 of 4
Members with an uninspected farm           0 of 7
Members with too large a harvest           1 of 7

Sample     Farms  Required  Audited
All farms      8         3        4
new            1         1        1
riverside      2         1        1
large          1         1        1

Inspector  Members compared  With a miss
Achieng                   2            0
Kibet                     2            2  unreliable: repeated misses

Missed by  Farm  Inspected   Audited     Lapses
Kibet      F4    2026-05-11  2026-09-08  river-buffer
Kibet      F5    2026-05-11  2026-09-08  spray-records

Member  Name            Standing    Delivered kg  Certified  Uncertified  Notes
M1      Wanjiru Kamau   good            4,125.50   4,125.50         0.00
M2      Kiprono Langat  good           14,540.20  14,540.20         0.00
M3      Moraa Nyakundi  suspended       3,010.40       0.00     3,010.40  F4: river-buffer
M4      Mutuma Gitonga  warned          1,420.00   1,420.00         0.00  F5: spray-records
M5      Chebet Rotich   unverified      5,230.70       0.00     5,230.70  F6: no trusted visit
M6      Njeri Mwangi    warned          2,600.00   1,500.00     1,100.00  F7: 1,100.00 kg over its ceiling
M7      Barasa Wekesa   good            3,475.10   3,475.10         0.00
-                                          84.50       0.00        84.50  F99: not in the register
Total                                  34,486.40  25,060.80     9,425.60

Visit again  Member  By         Why
F4           M3      auditor    open lapse
F5           M4      auditor    open lapse
F6           M5      inspector  seen only by an unreliable inspector
F7           M6      inspector  harvest too large
