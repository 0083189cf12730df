Rail underpass
1,532 sq ft to paint, 20 working days

Strip  Width  Height  Sq ft  Ground    Access
    1     80      16  1,280  pavement  scissor lift
    2     14      18    252  stairs    frame scaffold

Preparation                                                      $919.20
Primer                                                6 cans     $192.00
Paint                                                10 cans     $685.00
Protective coating                                    8 cans     $760.00
Rental: scissor lift (lift)               13 days as 1 month     $950.00
Delivery: scissor lift                                           $250.00
Rental: frame scaffold (scaffold)  8 days as 1 week + 3 days     $510.00
Delivery: frame scaffold                                         $300.00
Setup: frame scaffold                              252 sq ft     $630.00
Artist's fee                                                  $24,180.00
Subtotal                                                      $29,376.20
Contingency                                                    $2,937.62
Total                                                         $32,313.82
