leaking-boat
  put cloud @ translate(48 36) scale(.7)
  line M268 22q6-6 10 1q5-7 11-2
leaking-boat/bailer
  put bust @ translate(160 126) rotate(10) scale(1.55)
  wash M203 60l24-12 7 30-19 4z
  line M168 96l22 2 24-18M168 92l20-8 16-18M238 54q28-6 40 30M240 64q18-2 26 26M146 54l-7-5M143 64l-9-1
  put drop @ translate(282 100)
  put drop @ translate(268 106)
leaking-boat/leak
  wash M94 124q2-28-8-36q-9-4-14 4q0-17 16-14q7 2 10 12q2-22 18-20q10 3 8 14q-8-9-14 0q-6 14-4 40z
  put drop @ translate(68 106)
  put drop @ translate(126 98)
  put drop @ translate(94 62)
leaking-boat/boat
  wash M52 122q110 8 212-14q-8 42-44 62h-146q-18-18-22-48z
  line M57 137q100 6 200-11M96 124l5 8-6 6 7 8
leaking-boat/sea
  put sea @ translate(0 152)

elephant
  put ground
  line M62 0v22M48 38l7-16h14l7 16z
elephant/elephant
  wash M186 130v52h26v-40M262 140v42h26v-56
  line M298 84q14 14 10 42
  wash M176 56c30-30 112-24 122 28q4 34-14 52v0l-8 4v42h-26v-36q-16 4-28 0v36h-26v-48q-26-30-20-78z
  wash M186 44c-24-14-58-2-58 32q0 30-6 44q-4 9-12 6l-2 12q24 6 32-20l8-18q30 10 44-14z
  wash M176 48c22-16 46 2 40 32q-6 30-26 26q-16-6-16-26
  wash M148 92q-6 18-22 18q14-6 14-20z
  oval 150 68 1.5 1.5
  line M144 60l11 1M203 182v-5M212 182v-5M257 182v-5M266 182v-5
elephant/guests
  line M14 128v54M14 160h24v22
  put sitter @ translate(28 158) scale(1.2)
  put person @ translate(122 182) scale(-1.05 1.05)
  line M30 136l12 8 8-6M120 143l-10 6-8-8
elephant/teapot
  wash M52 146h52v5h-52z
  line M78 151v31M66 182h24M88 130q11 0 0 11M62 118q-4-5 0-9t0-9
  wash M70 146q-8-20 9-21q17 1 9 21zM69 138l-8-13 9 5
  oval 79 122 2 2

kicking-the-can
  dots M122 140q20-30 42-36M196 102q40 0 70 36
kicking-the-can/road
  wash M-5 160h262l-6 45h-256z
  line M14 182h30M70 182h30M126 182h30M182 182h30
kicking-the-can/cliff
  wash M240 160h32l-7 14 9 9-8 22h-32l8-20-7-10z
  line M256 160v-26
  wash M256 108l16 27h-32z
  line M256 118v7M256 130v.5
  wash M284 176l6-2 2 6-6 2zM292 192l5 1-1 5-5-2z
kicking-the-can/kicker
  line M68 134l-2 34h10M78 132l20 8 16-4 1-9
  put bust @ translate(73 136) rotate(-12) scale(1.5)
  line M66 106l-18 4-10 12M68 104l20-4 10-10
kicking-the-can/can
  wash M-11-15v28q11 7 22 0v-28z @ translate(180 102) rotate(30)
  oval 0 -15 11 4 @ translate(180 102) rotate(30)
  line M-11-5q11 6 22 0M-11 5q11 6 22 0M-6-18l-3-10 14 8 @ translate(180 102) rotate(30)

iceberg
  put sea @ translate(0 82)
iceberg/ship
  put liner @ translate(66 76) scale(.85)
  line M48 30q-10-12-26-8M70 30q-8-16-24-18
iceberg/tip
  wash M182 85l12-26 8 6 9-22 20 42z
  line M211 43l-2 24 6 10
iceberg/hidden mass
  wash M182 85h49l34 16 26 34-12 34-42 24-62-4-42-24-16-36 26-28z
  line M143 101l24 36-34 28M167 137l38 26 32 30M265 101l-22 36 36 32M243 137l-38 26

house-of-cards
  put ground
house-of-cards/cards
  wash M100 182l20-50 20 50zM140 182l20-50 20 50zM180 182l20-50 26 50zM120 128l20-48 20 48zM160 128l20-48 20 48zM140 76l22-48 18 48z
  wash M110 128h100v4h-100zM130 76h60v4h-60z
  ink M120 160l4 6-4 6-4-6zM160 160l4 6-4 6-4-6zM201 160l4 6-4 6-4-6zM140 106l4 6-4 6-4-6zM180 106l4 6-4 6-4-6zM161 54l4 6-4 6-4-6z
  line M174 30q5 4 5 11M182 26q6 6 6 15
house-of-cards/hand
  wash M286 140q-22-12-40-2l-26 14q-4 8 5 8l20-7q4 8-4 12l-14 3q-3 8 6 8q34 2 53-8z
  wash M286 134h40v40h-40z
  oval 296 164 2 2
house-of-cards/draught
  put cloud @ translate(46 68)
  line M48 58h5M62 56h4M90 62h22q10-2 6-10M90 72h34M88 82h18q10 2 6 10
  oval 66 71 3.5 3.5

carrot-and-stick
  put ground
  put sitter @ translate(122 110) scale(1.15)
  line M124 86l22-2M140 88l126-52q4 20 2 42M120 86l-22-2-14-8
carrot-and-stick/stick
  wash M88 82l-58-36q-6 4-2 10l57 30z
  line M46 56l2-9M22 66q2 14 12 22M32 68q2 8 8 14
carrot-and-stick/donkey
  line M88 122q-14 6-14 28
  wash M196 84l-12-30q12 4 19 26l2-30q10 12 5 32
  wash M100 110h66l26-28q14-6 24 4l22 20q2 14-12 14l-22-8-18 26l12 42h-10l-16-32-6 34h-10v-34h-40l2 34h-10l-6-32-12 30h-10l8-42q-4-26 12-28z
  oval 212 94 1.2 1.2
  line M170 105l-5-6M177 98l-5-6M184 91l-5-6M224 112h9
carrot-and-stick/carrot
  line M268 88l-8-12M268 88v-13M268 88l9-11
  wash M258 92q10-9 20 0q-2 22-10 38q-8-16-10-38z
  line M260 100h7M270 108h5M264 116h4

last-straw
  put ground
last-straw/camel
  line M84 118q-12 8-10 26
  wash M86 116q20-22 54-10q32-12 50 10q16 6 20-12l4-24q8-12 22-4l16 8q2 12-10 12h-12q0 44-42 46l12 18-6 22h-10l4-20-18-16h-56l-12 16 8 20h-11l-11-22 6-18q-12-12-8-26z
  line M228 82l5 4M233 82l-5 4M216 77l-3-8M206 156q5 6 3 13M80 158q-4 6-1 13
  put drop @ translate(250 62)
last-straw/load
  wash M94 110l-3-32 50-2v32zM141 108v-38l46 3-3 37z
  wash M104 77l-2-27h44v20h-5v6zM146 70q-6-28 16-26q24 2 18 28z
  line M116 50l2 94M166 45l-2 98M93 94l48-2
last-straw/straw
  wash M150 30l52-14 2 6-53 12z
  line M166 16l-2-8M180 12l-2-8M203 19l10-7M203 19l12 1

head-in-sand/ostrich
  line M84 112l-6 30 4 30M102 114l4 28-4 30
  wash M60 84q-30-4-30-26q14 0 22 8q-10-14-2-26q14 10 18 34z
  wash M128 78q46-6 50 92h-10q-2-78-36-76z
  wash M56 88q8-28 44-26q34 2 36 28q-8 28-42 28q-32-2-38-30z
  line M78 84q14 22 38 8M86 93l-8 6M97 97l-6 8
head-in-sand/sand
  wash M-5 172q70-6 150-2q28-24 58-2q60-4 122 4v34h-330z
  line M164 172h.5M184 176h.5M174 184h.5M60 186h.5M120 188h.5M240 184h.5M280 188h.5
head-in-sand/storm
  wash M252 64l-16 36h14l-10 34 34-46h-15l11-24z
  put cloud @ translate(256 50) scale(1.3)
  line M218 78l-8 20M228 80l-4 10M286 78l-8 20M298 78l-12 32

sawing-the-branch/branch
  wash M70 98q110 8 226 2v8q-110 14-226 10z
  wash M268 101q0-22 20-26q2 20-20 26zM280 110q20 0 26 18q-22 2-26-18z
  line M142 136v1M150 146v1M140 156v1M148 168v1
sawing-the-branch/tree
  wash M22 204q16-30 14-160h40q-6 110 14 160z
  put cloud @ translate(58 38) scale(1.45)
  line M50 80v30M62 128v36M48 160v20
sawing-the-branch/sitter
  put sitter @ translate(206 102) scale(-1.4 1.4)
  line M203 74l-16 6-18-6
sawing-the-branch/saw
  wash M154 76l16 10-6 2-1 7-6 1-1 7-6 1-1 7-6 1-1 7-6 1-4 6-7-6z
  wash M154 76l9-12 15 10-8 12z

eggs-in-one-basket
  put ground
eggs-in-one-basket/carrier
  put walker @ translate(116 182) rotate(-5) scale(1.75)
  line M112 116l16 16 26-6
eggs-in-one-basket/eggs
  put egg @ translate(182 62)
  put egg @ translate(171 81)
  put egg @ translate(194 81)
  put egg @ translate(160 100)
  put egg @ translate(183 100)
  put egg @ translate(206 100)
  line M198 48q5 5 4 12M166 50q-5 5-3 11
eggs-in-one-basket/basket
  wash M144 104h78l-12 36h-54z
  line M148 116h70M152 128h62M164 104l5 36M183 104v36M202 104l-5 36
eggs-in-one-basket/banana skin
  wash M232 154h6q0 18 28 24q-16 6-28-8q2 10-4 14q-8-6-4-14q-12 14-28 8q28-6 30-24z

under-the-rug
  put ground
under-the-rug/dirt
  wash M134 182q24-6 34-36q14-40 46-36q30 4 46 72z
  line M180 160l10-6 4 10zM214 140h14v10h-14zM204 170l16-6M232 166h.5M196 138h.5M160 174h.5M124 176h.5M130 168h.5M116 180h.5
under-the-rug/rug
  wash M142 128q18 6 28-8q18-28 50-22q30 8 48 66q4 8 44 8v10h-44q-12-2-16-16q-16-52-36-56q-22-4-38 18q-14 18-40 10z
  line M142 128l-9-3M140 133l-9-2M138 138l-9-1M186 106l6 8M214 97l-1 12M242 112l-9 8M258 138l-11 4M286 171v11
under-the-rug/sweeper
  put person @ translate(56 182) scale(1.7)
  line M72 100l32 62M58 118l22 0M56 120l14 16 20 0M86 70v-14l8-2v13
  wash M96 164l16-8 12 22-22 4z
  oval 83 70 2.5 2.5
  oval 91 68 2.5 2.5

thin-ice/cold water
  wash M-5 142h330v64h-330z
  line M30 170q7 5 14 0 7 5 14 0M250 176q7 5 14 0 7 5 14 0
  wash M180 174q16-14 32 0l10-7v14l-10-7q-16 14-32 0z
thin-ice/ice
  wash M-5 128h330v16h-330z
  line M136 134l-14 3-8-5-16 8-14-4M136 134l12 10M136 134l20-2 10 7 16-6 14 5
thin-ice/skater
  line M128 94l8 18-2 18M126 134h18q4 0 4-4M122 90l-22 2-18-10M76 88l6-16
  put bust @ translate(124 94) rotate(38) scale(1.35)
  line M140 72l22 10 18-4M138 70l-18-12-14 2M40 100h26M30 112h44
thin-ice/sign
  line M274 130l4-40
  wash M281 44l25 48-54-4z
  line M280 62l-1 13M278 82v.5

rock-and-hard-place
  put ground
rock-and-hard-place/rock
  wash M44 182l-22-44 10-52 42-34 46 10 26 42 2 46-20 32z
  line M74 52l-6 34-36 0M68 86l22 22M120 62l-8 24M44 150l16 12M14 84q-6 12-6 26
rock-and-hard-place/wall
  wash M186 182v-150h92v150z
  line M186 57h92M186 82h92M186 107h92M186 132h92M186 157h92M232 32v25M209 57v25M255 57v25M232 82v25M209 107v25M255 107v25M232 132v25M209 157v25M255 157v25
rock-and-hard-place/victim
  put person @ translate(165 182) scale(1.15 1.6)
  line M160 122l-7 8-5-16M170 122l10 8 5-16M156 68l-4-7M166 66v-8M176 68l4-7

deck-chairs/ship
  wash M74 108v-58h24v58M74 60h24 @ rotate(-17 170 120)
  wash M20 106h280l-24 60h-256z @ rotate(-17 170 120)
  line M22 116h272 @ rotate(-17 170 120)
  oval 170 132 5 5 @ rotate(-17 170 120)
  oval 200 132 5 5 @ rotate(-17 170 120)
  oval 230 132 5 5 @ rotate(-17 170 120)
  oval 260 132 5 5 @ rotate(-17 170 120)
deck-chairs/chairs
  put deck-chair @ rotate(-17 170 120) translate(132 106) scale(1.2)
  put deck-chair @ rotate(-17 170 120) translate(178 106) scale(1.2)
  put deck-chair @ rotate(-17 170 120) translate(276 106) scale(-1.2 1.2)
deck-chairs/steward
  put person @ translate(218 91) scale(-1.1 1.1)
  line M216 50l-14 12-16 14
deck-chairs/sea
  put sea @ translate(0 148)

boiling-frog
  line M112 60q-8-10 0-18t0-18M210 60q-8-10 0-18t0-18M90 188h140
boiling-frog/frog
  oval 146 44 10 10
  oval 174 44 10 10
  wash M130 88q-8-42 30-42t30 42z
  line M141 40h10M169 40h10M142 62q18 14 36 0
boiling-frog/flame
  put flame @ translate(128 186)
  put flame @ translate(160 186)
  put flame @ translate(192 186)
boiling-frog/pot
  wash M222 94h72q6 5 0 10h-72z
  wash M98 88h124v42q0 16-16 16h-92q-16 0-16-16z
  wash M92 82h136v8h-136z
  line M110 102v24M132 76q-16-2-18 16M188 76q16-2 18 16

can-of-worms
  put ground
can-of-worms/can
  oval 212 84 10 32 @ rotate(22 212 84)
  wash M122 112v62q38 16 76 0v-62z
  oval 160 112 38 10
  line M122 132q38 14 76 0M122 160q38 14 76 0
can-of-worms/worms
  wash M140 116q4-20-8-30q-14-16 0-32q8-6 11 2q-12 12-2 22q16 14 10 40zM158 119q-2-26 4-42q4-12-4-24q-6-16 8-24q10-2 8 7q-10 6-4 16q8 14 2 30q-4 14-3 37zM176 117q0-26 24-14q14 8 18 34q2 14 16 12q8 6-1 11q-22 2-26-20q-4-30-20-25zM232 180q8-16 22-8q10 6 16-8q8-4 9 4q-10 22-28 13q-6-3-10 3z
  line M137 58h.5M168 34h.5M230 155h.5M274 168h.5
can-of-worms/opener
  put person @ translate(58 182) rotate(-8) scale(1.6)
  line M52 122l18 6 16-12M48 122l-16-8-4-16
  wash M82 120l14-20 5 3-13 20zM96 100q-2-12 10-12q-5 6 2 10l-7 5z
