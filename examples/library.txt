Branch library
1,034.5 sq ft to paint, 18 working days

Strip  Width  Height  Sq ft  Ground    Access
    1     24      11    222  sidewalk  step ladder
    2     30      28    750  sidewalk  scissor lift
    3   12.5       5   62.5  slope     on foot

Preparation                             $1,106.70
Primer                         9 cans     $288.00
Paint                          8 cans     $548.00
Protective coating             7 cans     $665.00
Rental: step ladder (ladder)   4 days      $48.00
Delivery: step ladder                      $25.00
Rental: scissor lift (lift)   14 days   $2,240.00
Delivery: scissor lift                    $250.00
Sidewalk permit               18 days     $750.00
Artist's fee                           $20,190.00
Subtotal                               $26,110.70
Contingency                             $2,611.07
Total                                  $28,721.77
