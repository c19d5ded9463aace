artificial intelligence: ai, chatbot
army: military, defence, defense
big tech: silicon valley
climate: climate change, global warming
corporation: big business, company
courts: law, supreme court, trial
crypto: bitcoin, cryptocurrency
cuts: budget cuts, spending cuts
debt: national debt
election: vote, voting, ballot
espionage: spy, spying
farming: agriculture, farm
favourite: favorite
flood: flooding
football: soccer, world cup
free press: press, media, journalism
government: politics, politician
hacking: cyberattack, hacker
health care: healthcare, health, doctor
housing: housing crisis, house prices
interest: interest rates
migration: immigration, migrant, asylum
misinformation: fake news, disinformation, conspiracy theory
monarchy: king, queen, royal family
nuclear power: nuclear
pandemic: covid, epidemic, plague
parliament: senate
peace talks: peace, ceasefire
privatisation: privatization
railway: rail, railroad, public transport
rumour: rumor, gossip
school: education
start-up: startup
stock market: wall street, stocks
wages: pay, salary, minimum wage
wildfire: forest fire, bushfire
