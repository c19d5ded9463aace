desert-island | The desert island | Stranded, and waiting for someone to notice.
island | 150 154 | island, isolation, shrinking, village
castaway | 120 126 | neglect, homelessness, small business, retirement, people
sharks | 272 158 | creditor, predator, rival, danger
bottle | 46 166 | bottle, petition, hope, complaint

tightrope | Walking a tightrope | A lean to either side is fatal.
drop | 160 182 | recession, collapse, disgrace, war, danger
rope | 236 117 | balance, truce, compromise, rope, majority
walker | 156 86 | diplomacy, juggling, treasury, negotiator, leader

tug-of-war | A tug of war | Enormous effort, and nobody moves.
mud | 160 178 | mud, gridlock, shutdown, smear
left team | 78 148 | union, opposition, standoff, protest, people
right team | 242 148 | boss, rival, lobbying, incumbent, power
prize | 160 132 | share, border, funding, prize, money

dominoes | Falling dominoes | One small push, and each topples the next.
finger | 34 84 | trigger, spark, shock, meddling, blunder
dominoes | 150 128 | contagion, chain, collapse, supplier, bank, system
bystander | 286 152 | household, civilian, taxpayer, village, people

lit-fuse | Sitting on a lit bomb | All is calm, for about ten more seconds.
fuse | 274 144 | deadline, spark, escalation, anger, time
bomb | 128 142 | bomb, ageing, debt, old grudge, problem
reader | 128 76 | complacency, official, neglect, newspaper

puppet-master | The puppet master | Someone else is making the moves.
hand | 190 16 | influence, donor, superpower, espionage, power
strings | 160 58 | funding, favour, dependence, ransom, money
puppet | 160 140 | puppet, minister, candidate, consumer, leader

piggy-bank | Raiding the piggy bank | Years of saving, and one swing.
piggy bank | 124 122 | savings, nest egg, treasury, contingency
hammer | 176 40 | spree, emergency, bailout, repairs, bills
coins | 232 170 | coin, revenue, crumbs, funding, money

runaway-train | The runaway train | Full steam ahead, and the bridge is out.
gap | 262 176 | gap, bridge, default, tipping point, crash
train | 110 112 | train, engine, spending, arms race, speed, change
driver | 60 90 | brakes, regulation, manager, central bank, leader

thumb-on-scales | A thumb on the scales | The weighing was never going to be fair.
light pan | 84 88 | evidence, underdog, tenant, justice, people
heavy pan | 226 140 | profit, gold, corporation, hoard, money
thumb | 232 36 | bias, bribe, cheating, lobbying, referee

hamster-wheel | The hamster wheel | Running flat out to stay in one place.
wheel | 94 58 | treadmill, wheel, cage, interest, work
runner | 140 136 | worker, burnout, household, student
cheese | 268 104 | house, promotion, retirement, prize, money

slicing-the-pie | Slicing the pie | One portion is not like the other.
big slice | 108 110 | share, bonus, greed, profit, arms race
sliver | 252 152 | crumbs, welfare, poverty, public service
knife | 236 50 | cuts, treasury, bargaining, quota, kitchen

reaper-at-door | The Reaper at the door | The visitor was always going to call.
door | 226 60 | house, gate, defences, shop
householder | 240 140 | patient, industry, denial, tradition, people
reaper | 106 130 | death, extinction, creditor, automation, time

big-fish | Big fish eats little fish | There's always a bigger mouth, or a hook.
big fish | 92 112 | takeover, appetite, giant, superpower, fish
little fish | 226 124 | small business, underdog, village, start-up
hook | 284 108 | bait, trap, watchdog, free offer

balloon-and-pin | The balloon and the pin | The bigger it gets, the less it will take.
balloon | 170 70 | bubble, balloon, hype, ego, prices
pumper | 42 138 | speculation, salesman, loan, campaign
pin | 272 78 | needle, revelation, interest, truth, shock

snowball | The snowball | It was tiny when it started.
slope | 60 120 | mountain, decline, neglect, winter, time
snowball | 148 74 | avalanche, overrun, rumour, debt, outrage, problem
village | 276 166 | village, city, next generation, taxpayer

watering-can | Fighting a fire with a watering can | The right idea, at a thousandth of the size.
fire | 238 46 | fire, crisis, emergency, anger, danger
house | 212 150 | house, habitat, hospital, economy
firefighter | 62 142 | firefighter, volunteer, council, summit
watering can | 116 124 | token gesture, charity, funding, garden, stopgap
