lab-2: accepted (500 W, bronze)
bank-3: REFUSED (7000 W, platinum)
  bank-3: silver (BELOW the promised platinum)
    not gold: without ats-a, it loses power at 00:23:24 on day 1
    because ups-a is empty, ats-a has failed, ups-b is overloaded
  could have 6000 W at platinum
  could have 7000 W at silver
bank-2: accepted (6000 W, platinum)
orders accepted: 2 of 3
promises kept: 4 of 6
