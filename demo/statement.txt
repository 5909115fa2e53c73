Oak Street Daycare: statement for the Okafor family
2027-01-04 to 2027-01-10

Ada                                                    Care  Meals   Total
  2027-01-04 08:00-18:00 full day                     65.00   8.50   73.50
  2027-01-05 08:00-18:00 full day                     65.00   8.50   73.50
  2027-01-07 08:00-18:00 full day                     65.00   8.50   73.50
  Full price                                         195.00  25.50  220.50
  Funded hours: 15 h
    2027-01-04 09:00-15:00 Preschool (City Council)  -39.00         -39.00
    2027-01-05 09:00-15:00 Preschool (City Council)  -39.00         -39.00
    2027-01-07 09:00-12:00 Preschool (City Council)  -19.50         -19.50
  Sibling discount: 10% of 97.50                      -9.75          -9.75
  Subsidy: State Childcare Fund                      -35.10         -35.10
    share of 85.50: 40% of 213.75, up to 100.00
  Left for you                                        52.65  25.50   78.15

Ben                                                    Care  Meals   Total
  2027-01-04 08:00-18:00 full day                     80.00   8.50   88.50
  2027-01-05 08:00-13:00 morning                      46.00   5.00   51.00
  Full price                                         126.00  13.50  139.50
  Subsidy: State Childcare Fund                      -50.40         -50.40
    share of 85.50: 40% of 213.75, up to 100.00
  Employer: Acme                                     -42.42  -7.58  -50.00
    100% of 89.10, up to 50.00
  Left for you                                        33.18   5.92   39.10

Full price                                                          360.00
  Sibling discounts                                                  -9.75
Total bill                                                          350.25
  Claimed from City Council                                         -97.50
  Claimed from State Childcare Fund                                 -85.50
  Claimed from Acme                                                 -50.00
You owe                                                             117.25
