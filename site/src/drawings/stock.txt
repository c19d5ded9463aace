desert-island
  put sea @ translate(0 160)
  oval 46 40 14 14
desert-island/island
  wash M164 146q16-50 6-92h9q14 44 0 92z
  wash M174 54q-26-22-52 8q28-10 52-8q-14-32-42-26q22 8 42 26q14-34 44-26q-24 8-44 26q34-14 54 14q-28-12-54-14z
  wash M76 170q76-58 156 0q-78 12-156 0z
desert-island/castaway
  put sitter @ translate(122 142) scale(-1.15 1.15)
  wash M111 106q9 6 18 0q-2 18-12 20z
  line M126 120l14-10 2-18
desert-island/sharks
  wash M256 168q4-24 28-30q-6 16 2 30zM222 194q4-16 20-20q-4 10 2 20z
desert-island/bottle
  wash M-8 16v-22l5-6v-10h6v10l5 6v22zM-3-22v-5h6v5z @ translate(46 166) rotate(52)
  line M-2-2v13M2-2v13 @ translate(46 166) rotate(52)

tightrope
  wash M-5 108h46l8 24-10 22 10 52h-54zM325 108h-46l-8 30 10 20-8 48h52z
tightrope/drop
  wash M46 206l14-40 14 24 18-30 16 30 16-22 16 22 20-34 18 34 16-24 16 24 18-30 16 30 14-22 16 38z
tightrope/rope
  wash M40 106l118 18 122-18v6l-122 18-118-18z
tightrope/walker
  line M158 100v24h6M152 100l-14 10-10-4
  put bust @ translate(155 101) rotate(8) scale(1.35)
  wash M82 94l154-26 1 4-154 26z
  line M154 74l-14 10M162 74l16 5M238 58q8 4 8 12M76 104q2 6 9 7

tug-of-war
  put ground
  line M14 146l22-8h248l22 8
tug-of-war/mud
  wash M124 180q6-12 36-10q34-2 38 10q-4 12-38 11q-32 1-36-11z
  put drop @ translate(134 162)
  put drop @ translate(188 162)
tug-of-war/left team
  put puller @ translate(36 182) scale(1.35)
  put puller @ translate(84 182) scale(1.35)
tug-of-war/right team
  put puller @ translate(284 182) scale(-1.35 1.35)
  put puller @ translate(236 182) scale(-1.35 1.35)
tug-of-war/prize
  wash M152 114l-6-12h28l-6 12q22 18 12 36h-40q-10-18 12-36z
  line M152 114h16M140 96l-5-7M180 96l5-7M160 92v-9

dominoes
  put ground
dominoes/finger
  wash M-5 62q34-6 46 10l30 32q2 9-8 8l-22-18q-4 18-22 14l-24-6z
  line M30 90q-2 8-10 8
dominoes/dominoes
  put domino @ translate(56 182) rotate(36)
  put domino @ translate(98 182) rotate(27) scale(1.1)
  put domino @ translate(144 182) rotate(17) scale(1.25)
  put domino @ translate(194 182) rotate(6) scale(1.5)
  put domino @ translate(252 182) scale(1.9)
dominoes/bystander
  put person @ translate(286 182) scale(.95)
  line M288 146l12 4 4-8

lit-fuse
  put ground
lit-fuse/fuse
  line M180 112q30-20 32 20t30 34q16-4 26-18
  wash M274 144l-3-20 9 12 14-12-6 16 18 4-18 6 8 16-16-10-8 14-2-16-16-4z
lit-fuse/bomb
  wash M162 110l14-9 12 20-14 9z
  oval 128 138 44 44
  line M96 136q0-16 12-24
lit-fuse/reader
  put sitter @ translate(128 94) scale(-1.35 1.35)
  wash M70 42l18 6 16-6v32l-16 6-18-6z
  line M88 48v32M75 52l8 3M75 60l8 3M126 68l-12 4-10-6

puppet-master
  put ground
puppet-master/strings
  wash M102 42l116-8 1 7-116 8zM140 58l40-32 4 5-40 32z
  line M106 49l14 72M215 41l-13 60M160 48v42M143 62l-5 94M184 40l6 112
puppet-master/hand
  wash M244 2q-50-10-74 4q-18 12-22 28q2 8 9 2l10-12-3 18q5 7 10 0l5-16 2 14q6 5 9-2l2-12q26 6 56 0z
  wash M242-2h84v34h-84z
puppet-master/puppet
  line M154 152l-16 4 4 20h-7M166 152l24 0-2 20h7M154 124l-18 8-16-11M166 124l24-4 12-19
  put bust @ translate(160 153) scale(1.4)

piggy-bank
  put ground
piggy-bank/piggy bank
  wash M92 156v26h18v-20M140 162v20h18v-28
  line M178 122q16-4 12-14q-8-2-4 8q6 6 14-2
  wash M70 118h-14v26h16z
  oval 124 128 56 40
  wash M86 102l-2-22 22 12
  oval 88 118 2 2
  line M114 98h26M152 94l-6 14 10 6-6 14M80 110l12-4
piggy-bank/hammer
  wash M190 36h96v12h-96z @ rotate(-12 176 42)
  wash M158 14h34v56h-34z @ rotate(-12 176 42)
  line M158 60h34M146 24q-8 16-4 34M212 18q10 0 18 6 @ rotate(-12 176 42)
piggy-bank/coins
  put coin @ translate(232 177)
  put coin @ translate(233 170)
  put coin @ translate(231 163)
  put coin @ translate(260 177)
  oval 288 171 11 11
  line M288 166v10

runaway-train
  wash M-5 146h226l-8 8h-218zM325 146h-26l6 8h20z
  line M20 154v52M80 154v52M140 154v52M200 154v52M20 154l60 46 60-46 60 46M20 200l60-46 60 46 60-46M312 154v52M4 96h22M8 112h20
  put cloud @ translate(112 42) scale(.6)
  put cloud @ translate(58 28) scale(.75)
runaway-train/gap
  wash M202 188q10 8 20 0 10 8 20 0 10 8 20 0 10 8 20 0 10 8 20 0l10 4v14h-110zM218 148l24 26-6 5-24-26zM262 160l20 8-3 7-20-8z
runaway-train/train
  wash M138 92l-6-28h26l-6 28zM84 92h76q16 18 0 38h-76zM164 126l24 18h-28z
  wash M38 68h48v62h-48zM32 62h60v7h-60z
  wash M46 76h32v26h-32z
  oval 62 129 17 17
  oval 110 134 12 12
  oval 142 134 12 12
  line M62 129l48 5h32
runaway-train/driver
  put head @ translate(60 91)

thumb-on-scales
  put ground
  wash M152 58h6v114h-6zM126 182q29-22 58 0z
  wash M84 36l142 36-1 6-142-36z
  oval 155 57 7 7
thumb-on-scales/light pan
  line M84 42l-30 62M84 42l30 62
  put bust @ translate(84 104) scale(.75)
  wash M50 104h68q-34 26-68 0z
thumb-on-scales/heavy pan
  line M226 78l-30 70M226 78l30 70
  wash M208 148l4-14h28l4 14zM215 134l3-12h16l3 12z
  wash M192 148h68q-34 26-68 0z
thumb-on-scales/thumb
  wash M272 8h-40q-16 2-16 22v34q7 10 14 0l4-20q20 8 38-2z
  wash M270 4h56v42h-56z
  line M217 18h20M216 28h20

hamster-wheel
  put ground
  line M268 0v88
hamster-wheel/wheel
  wash M104 182l16-20h40l16 20z
  wash M66 96a74 74 0 0 1 148 0a74 74 0 0 1-148 0zM77 96a63 63 0 0 0 126 0a63 63 0 0 0-126 0z
  line M140 22v11M66 96h11M203 96h11M88 44l8 8M192 44l-8 8M88 148l8-8M192 148l-8-8M52 70q-8 26 0 52M228 70q8 26 0 52
hamster-wheel/runner
  line M126 146l-12 8M152 144l12 8M160 126l14 2
  oval 140 132 29 19 @ rotate(-18 140 132)
  oval 156 102 6 6
  oval 166 114 15 13
  line M170 111h.5M178 117l10-3M178 119l9 4
  put drop @ translate(138 98)
hamster-wheel/cheese
  wash M244 102l38-18q12 6 12 18v22h-50z
  line M244 102h50
  oval 258 113 4 4
  oval 280 115 3 3

slicing-the-pie
  oval 114 146 98 32
  oval 262 166 44 14
slicing-the-pie/big slice
  wash M34 112v26c2 34 110 40 146 14v-24l-64-16 76 8v18l2-26
  wash M116 112l64 16c-36 26-146 18-146-16s160-44 160 0l-2 8z
  line M66 104l12 4M102 94l4 7M140 96l-6 7M84 124l10-4M50 132v16M78 140v18M110 143v18M144 140v18M90 66q-6-8 0-14t0-14M122 64q-6-8 0-14t0-14
slicing-the-pie/sliver
  wash M232 148l50 8v14l-50-10zM232 148l54 2-4 6z
  line M292 168h.5M240 170h.5
slicing-the-pie/knife
  wash M250 34l14 16q-36 42-82 46z
  wash M250 34l34-26q10 0 8 10l-34 25z

reaper-at-door
  put ground
reaper-at-door/door
  wash M192 182v-136h92v136zM200 182h76v-128h-76z
  wash M200 54l20 10v122l-20-4zM184 46l54-26 54 26z
  oval 214 126 2 2
reaper-at-door/householder
  put person @ translate(246 182) scale(-1.4 1.4)
  line M242 128l-12 4-10-8
reaper-at-door/reaper
  line M70 182l-4-150M182 96l6-4M182 106h7
  wash M66 30q50-22 86 10q-44-14-86 2z
  wash M78 182q12-50 10-94q-4-36 16-38q28 4 26 42l40 4v14l-38 8 6 64-12-6-10 6-10-6-12 6-8-6z
  ink M110 62q16 6 14 28q-18 2-14-28z
  oval 174 102 5 5
  line M90 110l-22 6

big-fish
  line M0 16q10 9 20 0 10 9 20 0 10 9 20 0 10 9 20 0 10 9 20 0 10 9 20 0 10 9 20 0 10 9 20 0 10 9 20 0 10 9 20 0 10 9 20 0 10 9 20 0 10 9 20 0 10 9 20 0 10 9 20 0 10 9 20 0
  oval 232 96 3 3
  oval 238 80 4 4
big-fish/big fish
  wash M84 74l20-28 24 22zM48 118l-36-32 8 32-8 34z
  wash M42 118q40-64 104-50q32 8 50 30l-54 24 50 26q-24 24-60 22q-60-2-90-52z
  line M152 118l8 6 3-11 9 6 2-11 9 5 2-10M156 129l9-4 2 10 9-5 2 11M112 100q-10 20 0 42M144 80l16 8
  oval 150 93 4 4
big-fish/little fish
  wash M212 124l-12-9v18zM210 124q18-20 40 0q-22 20-40 0z
  oval 238 121 1 1
big-fish/hook
  line M286 0v86
  wash M283 88h6v32q-2 16-16 14q-12-4-8-22l7 8h-3q0 8 6 8q8 0 8-10z
  oval 286 85 4 4
  wash M276 20a10 10 0 0 1 20 0a10 10 0 0 1-20 0z

balloon-and-pin
  put ground
  line M94 176q64 12 72-36
balloon-and-pin/balloon
  wash M166 130l-7 12h15z
  wash M166 132c-74-20-76-118 4-120c80 2 74 102-4 120z
  line M130 62q2-24 24-32
balloon-and-pin/pumper
  put person @ translate(40 182) rotate(8) scale(1.45)
  wash M82 140h12v42h-12z
  line M88 140v-16M78 124h20M50 126l14 6 16-8
balloon-and-pin/pin
  wash M236 70l46 6-1 5z
  oval 290 80 10 10
  line M236 58l4-8M236 82l3 8

snowball/slope
  wash M-5 56q90 22 150 76t180 48v26h-330z
  line M24 92l24 10M74 140l22 14M30 150l16 8
snowball/snowball
  oval 156 86 42 42
  line M156 86q10-8 2-16q-20-6-24 16q4 26 32 22M72 50q16 2 30 10M84 36q14 2 26 10M188 58l14-12 4 6M198 92l16 2v-7
  oval 102 84 4 4
snowball/village
  put house @ translate(298 180) scale(.9)
  put house @ translate(262 180) scale(1.05)

watering-can
  put ground
watering-can/fire
  put flame @ translate(208 108) rotate(-10) scale(1.9)
  put flame @ translate(278 108) rotate(14) scale(1.8)
  put flame @ translate(242 96) scale(2.4)
watering-can/house
  wash M192 182v-70h96v70z
  wash M180 112l60-38 60 38z
  wash M250 182v-44h24v44zM204 128h28v26h-28z
  line M218 128v26
watering-can/firefighter
  put person @ translate(62 182) scale(1.6)
  wash M38 90h48l-8-4q-16-24-32 0z
  line M64 122l18 4 16-10
watering-can/watering can
  wash M128 128l20-18 3 4-23 22zM146 106l8-4 3 12-7 2z @ rotate(20 116 124)
  wash M104 112h24v26h-24z @ rotate(20 116 124)
  line M104 116q-14 6 0 18 @ rotate(20 116 124)
  put drop @ translate(164 136)
  put drop @ translate(168 156)
