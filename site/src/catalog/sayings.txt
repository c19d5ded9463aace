leaking-boat | Bailing out a leaking boat | Frantic effort that never touches the cause.
bailer | 160 108 | bailout, bucket, rescue, overwork, stopgap
leak | 100 100 | deficit, leak, waste, loophole, drain
boat | 222 140 | afloat, economy, ship, public service, solvency
sea | 288 178 | flood, rising water, debt, sea, problem

elephant | The elephant in the room | Everybody sees it, and nobody brings it up.
elephant | 250 90 | taboo, giant, scandal, deficit, ageing, problem
guests | 26 146 | denial, silence, committee, diplomacy, people
teapot | 79 137 | small talk, tea, distraction, etiquette

kicking-the-can | Kicking the can down the road | Somebody else can deal with it, later.
road | 150 170 | road, timetable, next generation, time
cliff | 254 178 | deadline, cliff, default, tipping point
kicker | 70 122 | delay, short term, committee, kick, leader
can | 180 102 | backlog, repairs, debt, hard choice, thing

iceberg | The tip of the iceberg | What shows is the least of it.
ship | 74 76 | ship, complacency, flagship, voyage, system
tip | 203 76 | headline, symptom, estimate, ice
hidden mass | 205 128 | hidden cost, cover-up, secret, small print, problem

house-of-cards | A house of cards | Tall, clever and one breath from collapse.
cards | 180 96 | fragility, speculation, cards, house, coalition, system
hand | 268 154 | withdrawal, cuts, defection, meddling
draught | 34 66 | wind, rumour, shock, change

carrot-and-stick | The carrot and the stick | A reward that stays just out of reach.
stick | 38 56 | penalty, threat, sanctions, discipline
donkey | 148 132 | worker, stubbornness, voter, consumer, people
carrot | 269 100 | promise, bonus, subsidy, vegetable, money

last-straw | The straw that breaks the camel's back | One small thing more than can be borne.
camel | 196 128 | taxpayer, overwork, household, patience, desert
load | 128 92 | burden, bills, paperwork, cargo, work
straw | 186 23 | fee, tipping point, insult, straw, thing

head-in-sand | Head in the sand | If it can't be seen, it can't be coming.
ostrich | 104 78 | denial, complacency, bird, watchdog, leader
sand | 206 182 | sand, excuse, distraction, echo chamber
storm | 258 46 | storm, warning, forecast, evidence, danger

sawing-the-branch | Sawing off the branch you sit on | The harm lands on whoever is doing it.
branch | 250 108 | livelihood, support, alliance, habitat
tree | 56 34 | tree, roots, union, nature
sitter | 206 88 | short term, blunder, pride, leader
saw | 150 94 | cuts, tariff, logging, sabotage

eggs-in-one-basket | All the eggs in one basket | One slip, and there's nothing left.
carrier | 112 136 | gamble, investor, overconfidence, farmer
eggs | 182 64 | savings, egg, harvest, hope, money
basket | 192 122 | monopoly, dependence, basket, supplier
banana skin | 235 166 | accident, blunder, shock, fruit, danger

under-the-rug | Sweeping it under the rug | Out of sight, and getting lumpier.
dirt | 204 152 | scandal, waste, complaint, evidence, problem
rug | 228 108 | cover-up, spin, redaction, small print
sweeper | 52 138 | official, clean-up, spokesperson, broom

thin-ice | Skating on thin ice | Graceful, for as long as it holds.
cold water | 100 172 | deep water, recession, disgrace, lake, danger
ice | 226 136 | ice, truce, majority, trust, fragility
skater | 131 84 | overconfidence, gamble, athlete, leader
sign | 288 80 | warning, expert, regulation

rock-and-hard-place | Between a rock and a hard place | Squeezed from both sides, with no way out.
rock | 96 128 | prices, rock, ultimatum, pressure, power
wall | 232 70 | wall, ceiling, deadline, stubbornness
victim | 165 138 | household, tenant, hard choice, civilian, people

deck-chairs | Rearranging the deck chairs | Busy with trifles while the ship goes down.
ship | 246 112 | sinking, flagship, decline, ship, system
chairs | 122 116 | reshuffle, rebrand, seat, furniture, change
steward | 218 62 | manager, bureaucracy, consultant, etiquette
sea | 60 178 | rising water, bankruptcy, sea, crisis

boiling-frog | The slowly boiling frog | It gets worse too gradually to make anyone jump.
frog | 160 56 | complacency, consumer, habit, wildlife, people
flame | 194 174 | heat, creep, gas, fire, change
pot | 136 118 | comfort, trap, kitchen, atmosphere

can-of-worms | Opening a can of worms | They'll never all go back in.
can | 160 152 | archive, old grudge, constitution, tin, thing
worms | 167 64 | complication, lawsuit, revelation, worm, problem
opener | 54 142 | inquiry, whistleblower, reform, referendum
