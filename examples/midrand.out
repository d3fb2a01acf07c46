bank-1: platinum (promised platinum)
bank-2: silver (BELOW the promised platinum)
  not gold: without ats-a, it loses power at 00:28:14 on day 1
  because ups-a is empty, ats-a has failed, ups-b is overloaded
shop-1: silver (BELOW the promised gold)
  not gold: without ats-a, it loses power at 00:28:14 on day 1
  because ups-a is empty, ats-a has failed
shop-2: bronze (BELOW the promised silver)
  not silver: during the blackouts, it loses cooling at 02:00:00 on day 1
  because chiller has no power, substation is blacked out, gen-a is still starting
lab-1: bronze (promised bronze)
  not silver: during the blackouts, it loses power at 17:22:30 on day 1
  because ups-lab is empty, substation is blacked out
promises kept: 2 of 5
