leaking-boat | Bailing out a leaking boat | Frantic effort that never touches the cause.
boat | 215 135 | afloat, economy, ship, public service, solvency
leak | 97 100 | deficit, leak, waste, loophole, drain
bailer | 150 100 | bailout, bucket, rescue, overwork, stopgap
sea | 285 172 | flood, rising water, debt, sea, problem

elephant | The elephant in the room | Everybody sees it, and nobody brings it up.
elephant | 205 95 | taboo, giant, scandal, deficit, ageing, problem
guests | 32 140 | denial, silence, committee, diplomacy, people
teapot | 76 128 | small talk, tea, distraction, etiquette

kicking-the-can | Kicking the can down the road | Somebody else can deal with it, later.
can | 178 108 | backlog, repairs, debt, hard choice, thing
kicker | 70 130 | delay, short term, committee, kick, leader
road | 130 178 | road, timetable, next generation, time
cliff | 290 165 | deadline, cliff, default, tipping point

iceberg | The tip of the iceberg | What shows is the least of it.
tip | 205 62 | headline, symptom, estimate, ice
hidden mass | 205 150 | hidden cost, cover-up, secret, small print, problem
ship | 70 72 | ship, complacency, flagship, voyage, system

house-of-cards | A house of cards | Tall, clever and one breath from collapse.
cards | 160 85 | fragility, speculation, cards, house, coalition, system
hand | 268 158 | withdrawal, cuts, defection, meddling
draught | 50 70 | wind, rumour, shock, change

carrot-and-stick | The carrot and the stick | A reward that stays just out of reach.
donkey | 140 132 | worker, stubbornness, voter, consumer, people
carrot | 268 100 | promise, bonus, subsidy, vegetable, money
stick | 42 70 | penalty, threat, sanctions, discipline

last-straw | The straw that breaks the camel's back | One small thing more than can be borne.
camel | 125 132 | taxpayer, overwork, household, patience, desert
load | 140 70 | burden, bills, paperwork, cargo, work
straw | 178 28 | fee, tipping point, insult, straw, thing

head-in-sand | Head in the sand | If it can't be seen, it can't be coming.
ostrich | 100 95 | denial, complacency, bird, watchdog, leader
sand | 180 172 | sand, excuse, distraction, echo chamber
storm | 255 50 | storm, warning, forecast, evidence, danger

sawing-the-branch | Sawing off the branch you sit on | The harm lands on whoever is doing it.
branch | 265 108 | livelihood, support, alliance, habitat
saw | 152 100 | cuts, tariff, logging, sabotage
sitter | 205 82 | short term, blunder, pride, leader
tree | 55 130 | tree, roots, union, nature

eggs-in-one-basket | All the eggs in one basket | One slip, and there's nothing left.
eggs | 180 92 | savings, egg, harvest, hope, money
basket | 180 122 | monopoly, dependence, basket, supplier
carrier | 118 130 | gamble, investor, overconfidence, farmer
banana skin | 235 172 | accident, blunder, shock, fruit, danger

under-the-rug | Sweeping it under the rug | Out of sight, and getting lumpier.
rug | 285 170 | cover-up, spin, redaction, small print
dirt | 205 150 | scandal, waste, complaint, evidence, problem
sweeper | 65 130 | official, clean-up, spokesperson, broom

thin-ice | Skating on thin ice | Graceful, for as long as it holds.
skater | 135 95 | overconfidence, gamble, athlete, leader
ice | 215 138 | ice, truce, majority, trust, fragility
cold water | 150 180 | deep water, recession, disgrace, lake, danger
sign | 278 72 | warning, expert, regulation

rock-and-hard-place | Between a rock and a hard place | Squeezed from both sides, with no way out.
rock | 85 115 | prices, rock, ultimatum, pressure, power
wall | 225 100 | wall, ceiling, deadline, stubbornness
one in between | 166 135 | household, tenant, hard choice, civilian, people

deck-chairs | Rearranging the deck chairs | Busy with trifles while the ship goes down.
ship | 215 125 | sinking, flagship, decline, ship, system
chairs | 150 82 | reshuffle, rebrand, seat, furniture, change
steward | 215 60 | manager, bureaucracy, consultant, etiquette
sea | 50 175 | rising water, bankruptcy, sea, crisis

boiling-frog | The slowly boiling frog | It gets worse too gradually to make anyone jump.
frog | 160 62 | complacency, consumer, habit, wildlife, people
pot | 160 118 | comfort, trap, kitchen, atmosphere
flame | 160 168 | heat, creep, gas, fire, change

can-of-worms | Opening a can of worms | They'll never all go back in.
can | 160 150 | archive, old grudge, constitution, tin, thing
worms | 165 75 | complication, lawsuit, revelation, worm, problem
opener | 52 135 | inquiry, whistleblower, reform, referendum
