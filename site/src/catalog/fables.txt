finger-in-the-dike | The boy with his finger in the dike | One small stopgap is all that holds it back.
sea | 262 70 | rising water, wave, demand, contagion, danger
dike | 182 76 | dam, ceiling, crack, defences, system
boy | 112 150 | stopgap, volunteer, nurse, brakes, child

tortoise-and-hare | The tortoise and the hare | The favourite naps, and the plodder wins.
hare | 88 164 | overconfidence, favourite, head start, speed
tortoise | 204 152 | underdog, patience, slow progress, persistence
finish line | 284 66 | race, target, prize, deadline

golden-goose | Killing the goose that lays the golden eggs | Greed destroys the source of its own income.
goose | 204 130 | growth, livelihood, industry, bird, nature
golden egg | 276 166 | gold, profit, revenue, nest egg, money
farmer | 78 134 | greed, axe, short term, treasury

wolf-in-fleece | A wolf in sheep's clothing | The gentlest-looking one has the teeth.
wolf | 172 112 | predator, extremism, appetite, takeover, danger
fleece | 100 116 | disguise, rebrand, slogan, clothes, wool
flock | 250 150 | flock, sheep, voter, consumer, people

trojan-horse | The Trojan horse | A handsome gift, with an army inside.
horse | 176 58 | gift, bait, free offer, treaty, thing
soldiers | 106 98 | soldier, small print, invasion, surveillance, sabotage
gate | 276 70 | gate, defences, sovereignty, city

sisyphus | Sisyphus and his boulder | It always rolls back down.
hill | 252 140 | uphill, mountain, red tape, interest, slow progress
boulder | 176 74 | burden, backlog, rock, target, work
pusher | 108 124 | persistence, burnout, worker, activist

icarus | Flying too close to the sun | The higher the climb, the softer the wax.
sun | 264 46 | sun, ambition, scrutiny, heat, power
sea | 262 186 | crash, disgrace, deep water, sea
wings | 88 52 | flight, hype, experiment, loan
flier | 140 96 | ego, overconfidence, founder, favourite

damocles | The sword of Damocles | A feast, with ruin hanging by a hair.
diner | 152 128 | throne, comfort, incumbent, feast, leader
sword | 158 52 | threat, lawsuit, default, ultimatum, danger
thread | 158 14 | fragility, truce, majority, luck

emperors-clothes | The emperor's new clothes | Everyone pretends, until a child won't.
crowd | 50 150 | crowd, adviser, herd, flattery, people
emperor | 158 128 | vanity, crown, hype, clothes, leader
child | 262 158 | truth, child, whistleblower, auditor

noahs-ark | Noah's ark | Some get a place on board, and the rest get wet.
passengers | 232 66 | wildlife, refugee, quota, evacuation, people
ark | 150 128 | shelter, safety net, contingency, rescue
deluge | 52 34 | rain, crisis, extinction, collapse

pandoras-box | Pandora's box | Easy to open, and impossible to close.
troubles | 226 50 | side effect, contagion, escalation, troll, problem
box | 196 158 | experiment, vault, atom, algorithm, thing
opener | 86 136 | curiosity, founder, deregulation, meddling

david-and-goliath | David and Goliath | The small one has a single good shot.
giant | 240 104 | giant, monopoly, army, incumbent, power
challenger | 66 156 | underdog, activist, rebellion, shop
sling | 46 98 | lawsuit, boycott, evidence, petition

pied-piper | The Pied Piper | A lovely tune, and it leads to the river.
river | 290 184 | river, cliff, deep water, bankruptcy
followers | 74 168 | herd, fans, voter, investor, people
piper | 186 134 | influencer, extremism, salesman, leader
tune | 256 60 | tune, slogan, promise, propaganda

king-canute | King Canute and the tide | Giving orders to something that doesn't take them.
throne | 48 84 | throne, palace, veto, sovereignty, power
king | 84 124 | decree, denial, crown, crackdown, leader
tide | 244 112 | tide, wave, automation, prices, change

fox-and-henhouse | The fox guarding the henhouse | The guard is the one to be afraid of.
henhouse | 226 60 | treasury, data, public service, habitat
hens | 228 122 | patient, savings, tenant, egg, people
fox | 94 140 | watchdog, predator, influence, deregulation, bribe

pinocchio | Pinocchio's nose | It gets longer with every statement.
puppet | 72 138 | puppet, spokesperson, salesman, leader
nose | 190 80 | lie, estimate, excuse, spin
bird | 268 60 | scrutiny, bird, truth, inquiry
