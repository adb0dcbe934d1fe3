                                    SAMPLE TARIFF 2026

                                        CHAPTER 1
                                       LIVE ANIMALS

Note: the rates here are made up.

  Code                       Description                     Conventional rate    Supplementary
                                                                of duty (%)           unit
    1                             2                                  3                  4
-----------------------------------------------------------------------------------------------
0101         Live horses, asses, mules and hinnies:
             – Horses:
0101 21 00   – – Pure-bred breeding animals ..............   Free                 p/st
0101 29      – – Other:
0101 29 10   – – – For slaughter .........................   Free                 p/st
0101 29 90   – – – Other .................................   11.5                 p/st
0101 30 00   – Asses .....................................   7.7                  p/st
0101 90 00   – Other .....................................   10.9                 p/st

0102         Live bovine animals:
             – Cattle:
0102 21 00   – – Pure-bred breeding animals ..............   Free                 p/st
0102 29      – – Other:
0102 29 10   – – – Of a weight not exceeding 80 kg,          10.2 +               p/st

                                             1
                                    SAMPLE TARIFF 2026

  Code                       Description                     Conventional rate    Supplementary
                                                                of duty (%)           unit
    1                             2                                  3                  4
-----------------------------------------------------------------------------------------------
0102         (continued)
                   and intended for fattening ............   93.1 €/100 kg net
0102 29 90   – – – Other .................................   10.2 + 93.1          p/st
                                                             €/100 kg net
0102 31 00   – Buffalo ...................................   Free                 p/st
0102 90 00   – Other .....................................   Free                 p/st

0106 00 00   Other live animals ..........................   Free                 —

                                             2
