As of 2027-06-15

Deadlines
date        agency  hire    amount  last day
2027-07-04  Birch   di    3,062.50  to claim a refund
2027-08-29  Acme    cy              of the guarantee
2027-11-06  Acme    bo    3,000.00  to use the credit

Fees and refunds
date        agency  hire  kind         cash      credit
2027-01-25  Acme    ann   fee     20,000.00        0.00
2027-03-15  Acme    bo    top-up   2,000.00        0.00
2027-05-10  Acme    bo    refund       0.00  -11,000.00
2027-02-01  Birch   di    fee     14,000.00        0.00
2027-02-26  Birch   di    top-up     700.00        0.00
2027-03-01  Birch   ed    fee     10,500.00        0.00
2027-06-01  Acme    cy    fee          0.00    8,000.00

Usable credits
agency  hire  issued      expires      unspent
Acme    bo    2027-05-10  2027-11-06  3,000.00

Denied claims
date        hire  remedy  why
2027-04-19  ed    refund  the reason for leaving is excluded

Hires
agency  hire  replaces      salary  status
Acme    ann             100,000.00  left, and was replaced
Acme    bo    ann       110,000.00  left, and was refunded
Birch   di               84,000.00  left, and can be claimed
Birch   ed               60,000.00  left for an excluded reason
Acme    cy               40,000.00  employed, under guarantee

Agencies
agency    net fee  we owe  owes us  usable credit
Acme    19,000.00    0.00     0.00       3,000.00
Birch   25,200.00    0.00     0.00           0.00
