Storage bill for 2026-11, in USD

Class       Charge                        Quantity  Unit       Price            Amount
standard    storage                     595.583562  GB-months  0.023 each        13.70
standard    old versions                251.712329  GB-months  0.023 each         5.79
standard    writes                               1  requests   0.005 per 1,000    0.00
standard    deletes                              1  requests   0 per 1,000        0.00
infrequent  storage                       1.972605  GB-months  0.0125 each        0.02
infrequent  small-object padding          0.000119  GB-months  0.0125 each        0.00
infrequent  reads                              400  requests   0.001 per 1,000    0.00
infrequent  retrieval                   800.000000  GB         0.01 each          8.00
archive     storage                    4376.547945  GB-months  0.004 each        17.51
archive     early removal              2693.260274  GB-months  0.004 each        10.77
archive     moves in                             1  requests   0.02 per 1,000     0.00
archive     deletes                              1  requests   0 per 1,000        0.00
            transfer, 0 to 100 GB       100.000000  GB         0 each             0.00
            transfer, 100 to 10240 GB   700.000000  GB         0.09 each         63.00
Total                                                                           118.79

Objects that cost more in a cheaper class this month, apart from transfer

Object            In                 Cost      To date  Better in        Cost     To date  Because of
video/launch.mp4  infrequent   8.02505753   8.10027301  standard   0.04552986  0.18391295  reads, retrieval
logs/october.tar  archive     12.89400356  12.92627158  standard   8.51743562  8.54970363  early removal, moves in
icons/logo.svg    infrequent   0.00000150   0.00002367  standard   0.00000004  0.00000539  small-object padding
