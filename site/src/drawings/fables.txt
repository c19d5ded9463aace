finger-in-the-dike
  put ground
  put house @ translate(40 182)
finger-in-the-dike/sea
  wash M190 42q11 9 22 0 11 9 22 0 11 9 22 0 11 9 22 0 11 9 22 0 11 9 22 0v164h-132z
  line M236 90q7 5 14 0 7 5 14 0M276 116q7 5 14 0 7 5 14 0
  wash M292 156q-16-14-32 0l-10-7v14l10-7q16 14 32 0z @ translate(552 0) scale(-1 1)
finger-in-the-dike/dike
  wash M146 204l22-172h30l14 172z
  line M165 60h35M161 90h41M153 150h55M149 178h60M182 32v28M184 150v28M157 126l14-6 6 8 12-10M171 120l2-14M163 74q-20-6-28 12
  put drop @ translate(132 96)
finger-in-the-dike/boy
  put person @ translate(112 182) scale(1.15)
  line M114 138l20-4 22-8

tortoise-and-hare
  put ground
  line M62 100h9l-9 10h9M76 80h12l-12 13h12
tortoise-and-hare/hare
  oval 66 175 7 7
  wash M46 138q-26-8-32-30q22 2 36 24zM52 132q-16-20-12-38q18 12 19 36z
  oval 86 165 32 16
  oval 56 144 16 14
  oval 122 166 6 16 @ rotate(14 122 166)
  line M56 140q3 3 7 0M70 146l10-3M70 149l10 2M74 160q10-4 18 2
tortoise-and-hare/tortoise
  wash M180 168l-4 14h12l4-14zM216 168l4 14h12l-4-14zM232 158q6-18 18-16q12 6 2 14q-10 2-16 12z
  wash M168 170q4-38 36-38t34 38z
  line M176 150l14 4 4 16M190 154l8-12h14l8 12-4 16M220 154l12-4M249 148h.5
tortoise-and-hare/finish line
  line M268 182v-134
  wash M268 48h42v32h-42z
  ink M268 48h10v10h-10zM289 48h10v10h-10zM299 58h11v11h-11zM268 69h10v11h-10zM289 69h10v11h-10z

golden-goose
  put ground
golden-goose/goose
  line M196 152v30h-9M210 152v30h-9
  wash M162 66l-18 6 18 6z
  wash M160 68q4-14 18-10q12 6 4 30q-4 18 10 18q36 6 60-6q-2 54-50 54q-44-4-34-52q6-18 2-22q-10 0-10-12z
  oval 170 67 1 1
  line M192 122q16 22 40-2M188 50l5-7M176 46v-8
golden-goose/golden egg
  put egg @ translate(276 163) scale(1.35)
  line M276 134v-10M294 142l8-7M258 142l-6-6M298 160h9
golden-goose/farmer
  put person @ translate(80 182) scale(1.7)
  wash M58 80h44l-10-4-4-14h-18l-3 14z
  line M76 118l-22 6-14-10M48 134l-20-62M84 118l18 8 16-4
  wash M28 72l-16-2q-6 14 4 26l16-10z

wolf-in-fleece
  put ground
wolf-in-fleece/wolf
  wash M56 128q-34 2-44-24q18 10 46 6zM66 140l-6 42h14l10-40zM114 140l4 42h15l-3-42z
  wash M132 104l6-26 12 18 8-18 4 22 40 14q0 8-8 8l-30-2 26 12q-28 10-58-2z
  line M156 105l9 4M170 121l3 5 4-5 3 6 4-5 3 5 3-5
  oval 200 115 2 2
wolf-in-fleece/fleece
  wash M62 142a14 14 0 0 1-8-26a15 15 0 0 1 20-18a17 17 0 0 1 30-4a16 16 0 0 1 28 6a14 14 0 0 1 6 24a14 14 0 0 1-14 22a18 18 0 0 1-32 2a18 18 0 0 1-30-6z
  line M78 120q6-8 10 2M110 130q6-8 10 2
wolf-in-fleece/flock
  put sheep @ translate(280 146) scale(.9)
  put sheep @ translate(250 182) scale(1.25)

trojan-horse
  put ground
trojan-horse/horse
  line M58 84q-20 8-18 44M149 62l-7-4M154 50l-7-4M159 38l-7-4
  wash M58 76h86l18-48 4-14 8 14 38 30-6 14-28-10-8 56v44h-16v-38h-80v38h-16z
  oval 180 44 1.5 1.5
  wash M44 160h140v8h-140z
  oval 70 171 11 11
  oval 158 171 11 11
trojan-horse/soldiers
  wash M78 84h62v32h-62z
  put head @ translate(94 104)
  put head @ translate(121 104)
  wash M83 99q11-16 22 0zM110 99q11-16 22 0zM104 62l4-12 4 12z
  line M108 62v52
trojan-horse/gate
  wash M226 182v-142h14v12h14v-12h14v12h14v-12h14v12h14v-12h14v142h-26v-56a25 25 0 0 0-50 0v56z
  line M236 78h16M292 84h18M262 90h14

sisyphus/hill
  wash M-5 196l40-6 236-108 22 4 32 30v90h-330z
  line M200 160l22-10M258 116l18-8M130 184l18-8M272 82v-30l22 8-22 8
sisyphus/boulder
  wash M170 127l-24-14-12-32 12-32 32-14 32 14 12 34-14 26z
  line M178 35l6 20 26-6M146 94l12 10M196 96l10-10
sisyphus/pusher
  line M94 134l-12 16-16 24h8M102 138l12 4-6 14h8
  put bust @ translate(97 137) rotate(28) scale(1.2)
  line M110 116l16 2 14-12M110 114l14-4 13-14
  put drop @ translate(96 86)

icarus/sun
  oval 264 46 28 28
  line M264 10v-9M264 82v12M228 46h-12M300 46h12M238 20l-8-8M290 20l8-8M238 72l-9 9M290 72l9 9
icarus/sea
  put sea @ translate(0 172)
icarus/wings
  wash M146 84q-20-56-96-60q2 14 16 18q-6 10 12 16q-2 12 18 14q4 14 22 12q10 8 28 0z
  wash M152 96q46 8 62 56q-14 0-20-8q-12 4-16-10q-14 0-14-14q-14-6-12-24z
  line M66 42l28 6M78 58l30 2M96 72l24-2
  wash M56 96q14 2 16 18q-14-2-16-18zM150 140q-12 6-10 22q12-6 10-22zM30 66q-6 12 4 22q6-12-4-22z
icarus/flier
  put walker @ translate(112 126) rotate(44) scale(1.35)

damocles
  put ground
  wash M186 142h96v6h-96z
  line M198 148v34M270 148v34M258 142v-10M252 142h12M226 126l14-10
  wash M250 118h16q0 14-8 14t-8-14zM202 142q0-20 18-18q14 2 14 18z
damocles/diner
  wash M128 182v-82q6-10 12 0v54h34v28h-8v-20h-30v20z
  put sitter @ translate(155 154) scale(1.35)
  line M158 128l16 8 14-10M188 126l4-14
damocles/sword
  wash M153 44h10v24l-5 10-5-10z
  wash M142 39h32v5h-32zM155 27h6v12h-6z
damocles/thread
  wash M-5 0h330v6h-330z
  line M158 6v21M158 14l-5-3M158 17l5 3M146 14l-7-1M170 15l7-1

emperors-clothes
  put ground
emperors-clothes/crowd
  put person @ translate(24 182) scale(1.2)
  put person @ translate(78 182) scale(1.25)
  put person @ translate(50 184) scale(1.1)
  line M82 136l14-4 6-16M52 142l10-2 4-10
emperors-clothes/emperor
  line M150 152l-8 30h10M168 152l10 28 10-3M140 104l-18 14 14 12M178 104l16 6 10-12M202 112l8-46
  oval 160 122 27 33
  wash M136 136q24 8 48 0l-2 22h-18l-4-8-4 8h-18z
  put head @ translate(160 76) rotate(-18) scale(1.5)
  put crown @ translate(155 63) rotate(-18) scale(1.3)
  oval 211 62 5 5
  line M166 126h.5M146 147h.5M172 149h.5
emperors-clothes/child
  put person @ translate(262 182) scale(-.85 .85)
  line M260 150l-28-12M276 102v12M276 120v.5

noahs-ark/passengers
  wash M222 116l2-62-2-14h4l2 8 20 6q0 8-14 8l4 54zM196 116l6-44-2-14h4l2 8 14 6q0 7-9 7l1 37z
  line M233 54h.5M209 71h.5M228 78h3M230 94h3M204 92h3
  put sheep @ translate(84 122) scale(.75)
noahs-ark/ark
  wash M112 116v-34h72v34z
  wash M102 82l46-26 46 26z
  oval 132 98 6 6
  oval 164 98 6 6
  wash M48 104q106 18 222 0q-10 48-46 64h-132q-34-18-44-64z
  line M56 126q100 18 206 0M68 146q90 14 180 0
noahs-ark/deluge
  put cloud @ translate(54 34)
  put cloud @ translate(286 26) scale(.75)
  line M30 58l-6 18M50 58l-6 18M70 58l-4 12M24 90l-6 18M280 48l-6 18M300 48l-6 18M292 82l-6 18
  put sea @ translate(0 156)

pandoras-box
  put ground
  line M190 124q-4-26-18-44M204 124q4-30 18-56M218 124q20-16 44-20
pandoras-box/troubles
  put imp @ translate(228 48) rotate(12) scale(1.35)
  put imp @ translate(164 58) rotate(-15)
  put imp @ translate(280 94) rotate(25) scale(.9)
pandoras-box/box
  wash M156 134l-30-44q8-10 16-8l26 42z
  wash M156 134h84v48h-84z
  line M168 134v48M228 134v48
  wash M192 134h12v14h-12z
pandoras-box/opener
  oval 66 82 9 9
  put person @ translate(88 182) rotate(-4) scale(1.65)
  line M88 120l22-6 20-18

david-and-goliath
  put ground
david-and-goliath/giant
  wash M214 132l-2 40-14 4v6h32l4-50zM246 132l4 40-10 4v6h30l-4-50z
  line M296 182v-150M272 70l14 26 10-2
  wash M290 34l6-24 6 24zM208 136q-12-76 32-82q46 6 34 82z
  put head @ translate(238 38) scale(-1.8 1.8)
  wash M218 28q20-34 40 0z
  oval 200 102 24 24
  oval 200 102 5 5
david-and-goliath/challenger
  put walker @ translate(66 182) scale(.85)
  line M64 150l-14-8 2-16M68 150l18-8
david-and-goliath/sling
  line M52 126l-14-26M52 126l2-28
  oval 46 97 11 8
  dots M62 86q60-56 140-52

pied-piper
  line M8 176h232
pied-piper/river
  wash M240 176q10 8 20 0 10 8 20 0 10 8 20 0 10 8 24 0v30h-100z
pied-piper/followers
  put rat @ translate(34 174)
  put rat @ translate(78 174) scale(1.15)
  put rat @ translate(128 174) scale(1.3)
pied-piper/piper
  put walker @ translate(188 176) scale(1.65)
  wash M170 78l36-4-34-30z
  wash M202 94l44 6 8-5v16l-8-6-44-7z
  line M190 114l20 6 12-18M172 44q-12-8-20 4
pied-piper/tune
  put note @ translate(256 62) scale(1.4)
  put note @ translate(284 90) scale(1.2)
  put note @ translate(292 42)

king-canute
  put ground
king-canute/throne
  wash M40 182v-112q9-18 18 0v74h52v38h-10v-26h-48v26z
  oval 49 56 6 6
king-canute/king
  put sitter @ translate(80 144) scale(1.6)
  put crown @ translate(79 73) scale(1.3)
  line M84 112l26 0 22-8M132 104l2-14M132 104l6-12M132 104l-4-12
king-canute/tide
  wash M20 204q10-26 36-24q10 7 20 0 10 7 20 0 10 7 20 0q96 0 100-56q0-28-30-20q4-12-10-12q10-8 2-16q16 0 16-12q62-22 96 46q14 24 36 26v68z
  line M212 80q44 0 42 64M262 110q10 22 4 46
  put drop @ translate(166 104)
  put drop @ translate(162 76)

fox-and-henhouse
  put ground
fox-and-henhouse/henhouse
  line M180 152v30M276 152v30M170 152l-34 30
  wash M170 80h116v72h-116z
  wash M158 80l70-44 70 44z
  wash M182 94h92v44h-92z
fox-and-henhouse/hens
  wash M200 106l-2-8 4 3 3-5 2 5 4-2-3 8z
  put bird @ translate(208 132) scale(-1.4 1.4)
  wash M242 106l-2-8 4 3 3-5 2 5 4-2-3 8z
  put bird @ translate(250 132) scale(-1.4 1.4)
fox-and-henhouse/fox
  wash M78 176q-52 6-56-56q40 6 56 42z
  wash M74 182q-4-56 18-78q24 18 22 78z
  wash M78 92l-2-34 16 16 12-16 4 24 30 16q-14 14-44 12q-14-4-16-18z
  oval 137 98 2 2
  line M100 86l8 3M108 101q8 4 16 2M102 130l20 8 10-8M132 130l3-16M131 108v6h8v-6M30 146l10-2 0-10 8-2
  wash M92 116l3 6 7 1-5 4 1 7-6-3-6 3 1-7-5-4 7-1z

pinocchio
  put ground
pinocchio/puppet
  wash M120 182l4-52h34l4 52zM116 122h50v8h-50z
  line M136 122l-8-14
  oval 126 105 4 4
  put person @ translate(72 182) scale(1.8)
  wash M52 74l38-4-28-34z
  line M76 116l20 12 22-6
pinocchio/nose
  wash M86 77l206-1q5 4 0 7l-206 7z
  wash M210 76q0-18 16-20q2 16-16 20zM234 85q16 0 20 14q-16 2-20-14z
pinocchio/bird
  put bird @ translate(268 69) scale(-1.4 1.4)
