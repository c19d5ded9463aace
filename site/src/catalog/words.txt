# Money and trade
budget: deficit, cuts, afloat, treasury, balance, tax, ceiling, hard choice, spending
tax: taxpayer, loophole, burden, treasury, fee, tax haven, paperwork
tax haven: island, secret, billionaire, loophole, hoard
debt: loan, burden, default, interest, deficit, next generation, sinking, ceiling
deficit: hole, spending, red ink
spending: spree, waste, subsidy, treasury
austerity: cuts, belt, public service, discipline, treasury
inflation: prices, creep, savings, balloon, central bank, shrinking, heat
prices: bills, consumer, groceries, rent, fuel
cost of living: prices, household, bills, wages, belt, burden
central bank: interest, balance, brakes, forecast, bank
interest: mortgage, loan, savings, creep
bank: loan, bailout, savings, bonus, solvency, vault, fee
bankruptcy: default, sinking, solvency, collapse, red ink
recession: economy, unemployment, decline, shrinking, bankruptcy, crash
economy: growth, engine, trade, jobs, forecast
stock market: investor, speculation, crash, bubble, gamble, herd
crypto: speculation, bubble, fraud, gamble, hype, coin
pension: savings, ageing, retirement, promise, nest egg, next generation
nest egg: egg, savings, retirement
wages: worker, livelihood, bonus, strike, crumbs
unemployment: jobs, layoffs, queue, livelihood, welfare
layoffs: cuts, factory, boss, axe, merger
strike: union, worker, standoff, ultimatum, protest
union: worker, alliance, bargaining
trade: tariff, cargo, supplier, port, bargaining
trade war: tariff, retaliation, standoff, trade, sanctions
tariff: wall, prices, border, fee
supply chain: supplier, cargo, shortage, chain, dependence, port
merger: monopoly, takeover, appetite, wedding, corporation
corporation: profit, giant, boss, lobbying, investor
small business: shop, underdog, paperwork, rent, livelihood, afloat
billionaire: hoard, vanity, yacht, donor, rocket, inequality
inequality: crumbs, poverty, gap, ladder, share
poverty: hunger, welfare, trap, homelessness, charity
welfare: safety net, paperwork, public service, support
insurance: small print, risk, umbrella, fee, accident, safety net
fraud: disguise, lie, crime, auditor, hidden cost
lottery: gamble, hope, prize, luck
shopping: consumer, basket, spree, shop, groceries
advertising: hype, promise, consumer, bait, rebrand
privatisation: public service, profit, takeover, hidden cost, railway

# Homes, towns and getting about
housing: house, rent, mortgage, shortage, bubble, ladder, construction
rent: tenant, landlord, bills, creep
landlord: tenant, repairs, house, eviction
homelessness: eviction, shelter, cold, taboo, safety net
mortgage: house, burden, household, loan
construction: crane, developer, overrun, wall, delay
developer: demolition, speculation, profit, habitat
infrastructure: bridge, repairs, road, crack, overrun, dam
potholes: road, hole, repairs, backlog, council
traffic: car, queue, road, gridlock, fumes, commuting
commuting: timetable, treadmill, railway, patience, office
railway: train, timetable, delay, overrun, fee
airline: flight, fee, delay, cargo, fuel, holiday
electric car: car, battery, subsidy, hype, electricity
cycling: wheel, balance, road, underdog
tourism: holiday, crowd, beach, livelihood, dependence, island
overrun: estimate, hidden cost, delay, flagship

# Weather, energy and the land
flood: rising water, storm, rain, river, overflow, sandbag, rescue, insurance, clean-up
rising water: tide, deep water, overflow, sea level, sinking
sea level: climate, island, creep, beach, ice
sandbag: sand, stopgap, dam, wall
storm: wind, rain, forecast, shelter, weather, hurricane
hurricane: wind, evacuation, warning, demolition, clean-up
drought: desert, shortage, harvest, crack, heat, reservoir
heatwave: heat, sun, drought, warning, wildfire
wildfire: fire, forest, spark, evacuation, smoke, firefighter
earthquake: shock, crack, collapse, rescue, fragility
volcano: pressure, smoke, warning, heat, mountain
snow: cold, ice, avalanche, winter, gridlock
climate: heat, emissions, tipping point, denial, atmosphere, next generation, summit
emissions: fumes, target, coal, oil, atmosphere
pollution: fumes, sewage, plastic, clean-up, hidden cost, poison
sewage: leak, river, overflow, drain, cover-up
plastic: waste, sea, recycling, habit
recycling: waste, tin, wheel, clean-up
oil: fuel, spill, dependence, profit, pipeline, barrel
spill: leak, clean-up, accident, wildlife
gas: pipeline, bills, fuel, dependence
coal: mining, smoke, decline, jobs
mining: hole, rock, gold, habitat
energy: electricity, bills, gas, oil, solar power, wind, nuclear power
electricity: blackout, battery, spark, bills
solar power: sun, subsidy, hope
nuclear power: waste, overrun, atom, risk
forest: tree, logging, habitat, roots
wildlife: habitat, extinction, bird, bees
extinction: decline, tipping point, death
farming: farmer, harvest, subsidy, vegetable, straw, sheep, egg
fishing: fish, net, quota, sea, bait
food: groceries, kitchen, hunger, fruit, vegetable, appetite, tea
garden: worm, roots, bees, weeds, fruit
river: bridge, lake, dam, fish
reservoir: dam, lake, drain
weather: forecast, rain, small talk, sun

# Government and the law
election: voter, promise, race, campaign, majority, poll, seat
campaign: donor, slogan, promise, spin, smear
poll: forecast, estimate, voter, wind
referendum: voter, divide, gamble, constitution
democracy: voter, constitution, fragility, trust, free press
parliament: committee, majority, seat, gridlock, opposition, debate
congress: gridlock, committee, lobbying, ceiling, shutdown, debate
shutdown: standoff, deadline, public service
coalition: alliance, bargaining, defection, majority, wedding
government: official, reshuffle, bureaucracy, treasury, minister
minister: spokesperson, reshuffle, resignation, excuse, blunder
president: veto, campaign, ego, palace, adviser
prime minister: reshuffle, majority, backbench, resignation, adviser
backbench: defection, rebellion, herd
mayor: council, ribbon, flagship, vanity
council: committee, repairs, bureaucracy, cuts
monarchy: crown, palace, etiquette, heir, pageant
dictator: censorship, ego, crackdown, throne, propaganda
populism: slogan, crowd, promise, scapegoat, anger
opposition: debate, complaint, underdog, rival
corruption: bribe, rot, cover-up, scandal, favour, watchdog
lobbying: donor, favour, loophole, influence, meddling
scandal: headline, revelation, disgrace, resignation, inquiry, leak
inquiry: evidence, delay, archive, auditor
bureaucracy: paperwork, red tape, official, backlog, queue
regulation: red tape, watchdog, brakes, loophole, penalty
reform: promise, uphill, complication, broom
courts: judge, lawsuit, backlog, evidence, justice, constitution
police: crackdown, crime, complaint, surveillance, discipline
prison: cage, penalty, overflow, wall, crime
guns: lobbying, taboo, threat, trigger
protest: crowd, anger, slogan, crackdown, spark
revolution: rebellion, anger, spark, throne
census: paperwork, household, estimate
whistleblower: leak, truth, revelation, retaliation

# The world
war: army, civilian, bomb, truce, invasion, escalation, refugee
army: general, arms race, discipline, soldier
arms race: escalation, bomb, race, spending, atom
peace talks: truce, diplomacy, bargaining, old grudge, trust, dove
diplomacy: summit, etiquette, balance, treaty, ultimatum
summit: small talk, mountain, promise, target, pageant
treaty: small print, alliance, withdrawal, promise
sanctions: pressure, penalty, loophole, retaliation
border: wall, gate, queue, smuggling
migration: border, refugee, voyage, scapegoat, quota, bird
refugee: shelter, voyage, civilian, hope
espionage: secret, disguise, surveillance, sabotage, redaction
terrorism: bomb, threat, fear, civilian
foreign aid: charity, rescue, cuts, dependence, crumbs
superpower: giant, rival, influence, arms race, pride

# Health and learning
health care: hospital, waiting list, insurance, public service, medicine
hospital: nurse, patient, overflow, backlog, bed
nurse: overwork, wages, rescue, burnout
waiting list: queue, backlog, patience, patient
pandemic: virus, lockdown, vaccine, contagion, wave, crisis
virus: symptom, contagion, mutation, hacking
vaccine: needle, shield, expert, rumour
lockdown: cage, isolation, household, shutdown
medicine: needle, prices, symptom, side effect
mental health: burnout, taboo, isolation, pressure, silence
addiction: habit, dependence, trap, denial, bottle
obesity: appetite, sugar, habit, belt
smoking: smoke, habit, warning, poison
ageing: retirement, decline, care home
care home: bed, fee, overwork, isolation
childcare: child, fee, juggling, family
family: household, child, heir, old grudge
school: teacher, exam, child, homework, repairs
teacher: overwork, paperwork, discipline, burnout
exam: pressure, target, cheating, ladder
university: student loan, expert, exam, ivory tower
student loan: loan, burden, next generation, interest
science: evidence, expert, experiment, curiosity
space: rocket, voyage, moon, race, overrun

# Technology and the media
artificial intelligence: robot, hype, algorithm, experiment, layoffs, wish, bubble
robot: factory, automation, puppet
automation: jobs, engine, layoffs
big tech: monopoly, giant, algorithm, data, lobbying
social media: echo chamber, algorithm, rumour, addiction, outrage, influencer
algorithm: secret, influence, bias, bait
privacy: data, surveillance, small print, leak, curtain
surveillance: camera, creep, data
hacking: sabotage, leak, disguise, ransom, worm
internet: data, echo chamber, net, troll, blackout
phone: distraction, habit, gadget, battery
technology: gadget, hype, experiment, automation
start-up: investor, hype, underdog, overconfidence, gamble
misinformation: rumour, lie, contagion, troll, propaganda
free press: headline, watchdog, censorship, truth, newspaper
newspaper: headline, decline, advertising, archive
censorship: redaction, silence, curtain
television: distraction, celebrity, camera, advertising
propaganda: spin, slogan, lie, puppet

# Play and the rest of life
football: kick, fans, coach, referee, transfer, athlete
olympics: athlete, race, gold, overrun, pageant, doping
doping: cheating, needle, disgrace, cover-up
transfer: fee, spree, speculation
celebrity: vanity, fans, influencer, headline, disgrace
fashion: clothes, vanity, herd, waste
art: museum, subsidy, vanity, speculation
museum: archive, loot, history, donor
music: tune, fans, festival
festival: crowd, mud, tent
religion: faith, flock, divide, taboo
christmas: gift, spree, family, winter, tree
wedding: promise, spree, gift, alliance
holiday: beach, comfort, sun
office: manager, meeting, paperwork, boss
meeting: committee, small talk, consultant
casino: gamble, cards, luck, trap
toy: child, puppet, balloon, gift

# Between one idea and another
afloat: solvency, sinking, ship, rescue
bailout: rescue, taxpayer, bucket
bucket: leak, rain, drain
ship: voyage, port, yacht, cargo, flagship
cliff: mountain, collapse, rock
crisis: shock, collapse, stopgap, emergency
emergency: rescue, firefighter, evacuation, warning
short term: stopgap, profit, poll, spree
future: forecast, next generation, hope
history: archive, old grudge, roots
risk: gamble, warning, accident
complacency: comfort, overconfidence, denial
pride: ego, vanity, stubbornness, overconfidence
standoff: stubbornness, gridlock, ultimatum, rival
secret: cover-up, vault, curtain, silence
spin: spokesperson, excuse, rebrand
threat: ultimatum, fear, ransom
trust: faith, promise, lie
manager: consultant, boss, target
outrage: insult, anger, headline
smear: insult, rumour, mud
demand: queue, shortage, consumer, waiting list, energy
defences: army, sandbag, shield, border, hacking
volunteer: charity, sandbag, firefighter, activist
activist: protest, petition, boycott, climate
boycott: consumer, sanctions, outrage
petition: complaint, parliament, voter
favourite: poll, athlete, incumbent, celebrity
incumbent: election, president, prime minister, monopoly
head start: heir, inequality, race, superpower
speed: train, car, rocket, internet, start-up
slow progress: bureaucracy, peace talks, reform, traffic, courts
persistence: science, strike, cycling, opposition
industry: factory, growth, mining, tourism, fishing, emissions
revenue: tax, tariff, advertising, oil, lottery
greed: bonus, billionaire, landlord, corruption, hoard
predator: fraud, loan, monopoly, casino, wildlife
extremism: terrorism, populism, echo chamber, anger
wool: sheep, clothes, winter
free offer: advertising, social media, gift, foreign aid
sovereignty: border, referendum, constitution, treaty
city: mayor, traffic, housing, council
ambition: campaign, space, flagship, start-up, minister
scrutiny: inquiry, auditor, free press, camera, judge
founder: start-up, big tech, crypto
feast: christmas, food, bonus, palace
flattery: adviser, dictator, celebrity, diplomacy
contingency: insurance, emergency, savings, evacuation
deregulation: regulation, lobbying, privatisation, bank
salesman: advertising, shop, hype, consultant
decree: dictator, president, lockdown, ban
ban: censorship, smoking, guns, plastic, doping
village: farming, council, flood, shop, tradition
neglect: infrastructure, care home, potholes, rot, homelessness
creditor: debt, bank, loan, bankruptcy, eviction
compromise: coalition, treaty, bargaining, debate
rope: rescue, ship, chain
negotiator: peace talks, trade, strike, ransom
funding: budget, science, art, school, donor, foreign aid
candidate: election, campaign, debate, poll
student: university, exam, student loan, protest
promotion: jobs, office, ladder, football
tradition: monarchy, religion, christmas, newspaper, history
token gesture: recycling, ribbon, summit, apology
apology: scandal, excuse, resignation, spokesperson
