Sale price        $40,000,000.00
Costs              $1,500,000.00
Net price         $38,500,000.00
Per common share       $2.984375

Class          Choice                Preference          Payout   Other choice
Series B       keeps preference  $10,000,000.00  $15,968,750.00  $8,050,000.00
Series A       converts                           $5,968,750.00  $3,000,000.00
Common         common                            $14,921,875.00
Early options  exercises                          $1,640,625.00
Late options   doesn't exercise                           $0.00

Holder                    Payout
Northgate Growth  $12,775,000.00
Harbor Ventures    $9,162,500.00
Ada                $8,953,125.00
Ben                $5,968,750.00
Cleo               $1,640,625.00
Dev                        $0.00
Total             $38,500,000.00

Class          Change     Above a sale price of
Early options  exercises         $16,250,000.00
Series A       converts          $25,750,000.00
Late options   exercises         $49,750,000.00
Series B       converts          $99,750,000.00

Settled: no class would gain by changing its choice alone.
