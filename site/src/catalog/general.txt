change: reform, election, weather, revolution, fashion, climate, technology, migration, merger
danger: war, crime, fire, virus, storm, nuclear power, accident, risk, flood, guns
leader: president, prime minister, mayor, monarchy, boss, dictator, coach, government, general
money: budget, tax, bank, wages, prices, pension, profit, rent, crypto, charity, lottery, donor
nature: forest, sea, wildlife, weather, climate, farming, river, volcano, earthquake, garden
people: voter, crowd, family, worker, census, migration, tourism, protest, fans, patient
power: government, army, electricity, monarchy, dictator, billionaire, election, big tech, police
problem: crisis, poverty, pollution, traffic, crime, unemployment, addiction, drought, scandal
system: bureaucracy, courts, internet, health care, school, railway, economy, democracy, prison
thing: gadget, toy, cargo, furniture, plastic, shopping, art, phone, car, fashion
time: deadline, history, ageing, delay, holiday, timetable, future, queue
work: jobs, office, factory, strike, homework, farming, robot, wages, union
