# People face right. A person stands on the origin, and a bust or a sitter sits on it.

head
  oval 0 0 10 10
  wash M8-3q11 3 1 6
  oval 4 -3 .6 .6
  line M2 5h3M-4-9l-3-4M0-10l-1-5

bust
  wash M-9 0q-2-24 9-27q11 3 9 27z
  put head @ translate(0 -36)

person
  line M-4-18v18h-5M4-18v18h6
  put bust @ translate(0 -18)

walker
  line M-4-18l-4 10-9 4 1 4M4-18l8 8 1 10h6
  put bust @ translate(0 -18)

sitter
  line M2-2h16v16h6M0 0h12v17h5
  put bust

ground
  line M10 182h300M34 189h26M130 190h18M236 189h34

sea
  wash M-10 0q10 9 20 0 10 9 20 0 10 9 20 0 10 9 20 0 10 9 20 0 10 9 20 0 10 9 20 0 10 9 20 0 10 9 20 0 10 9 20 0 10 9 20 0 10 9 20 0 10 9 20 0 10 9 20 0 10 9 20 0 10 9 20 0 10 9 20 0v140h-340z
  line M24 24q7 5 14 0 7 5 14 0M140 32q7 5 14 0 7 5 14 0M240 20q7 5 14 0 7 5 14 0

cloud
  wash M-34 14a13 13 0 0 1-2-26a17 17 0 0 1 29-10a19 19 0 0 1 33 9a14 14 0 0 1 6 27z

drop
  wash M0-6q7 9 0 10q-7-1 0-10z

egg
  wash M0-14c7 0 11 11 11 17a11 11 0 0 1-22 0c0-6 4-17 11-17z

flame
  wash M0 0c-16-2-14-17-6-26q1 7 4 8q-1-11 7-19c0 13 16 32-5 37z

liner
  wash M-24-28v-17h11v17M2-28v-17h11v17
  wash M-36-16v-13h62v13
  wash M-52-16h108l-16 28h-84z
  line M-34-8h1M-20-8h1M-6-8h1M8-8h1M22-8h1M-28-22h46M-24-40h11M2-40h11

deck-chair
  wash M-14-26q2 18 24 16l2 4q-28 3-31-19z
  line M-17-27l25 27M12-9l-26 9M-13-22l-6 22

sheep
  line M-12-12v12M10-12v12
  wash M-18-14a8 8 0 0 1-3-14a9 9 0 0 1 14-7a9 9 0 0 1 15 0a9 9 0 0 1 12 9a8 8 0 0 1-4 13a10 10 0 0 1-17 2a10 10 0 0 1-17-3z
  ink M16-36q14-2 16 12q-10 6-16-4l-6-2z

crown
  wash M-10 0l-3-15 8 6 5-10 5 10 8-6-3 15z

rat
  line M-14-4q-12 2-14-12M-6-1v3M6-1v3
  wash M-15-1q0-17 17-14q10 3 17 13z
  oval 6 -15 4 4
  oval 11 -7 .4 .4

bird
  wash M-16-12l10 3q4-14 13-9l3 3 7 2-7 2q0 11-12 9q-9-2-14-10z
  oval 5 -14 .4 .4
  line M-1 0v5M3 0v5

note
  line M6 0v-22q8 3 9 11
  oval 0 0 6 5

imp
  wash M-8-2q-8-12-22-8q6 4 4 12q8-4 10 4q4-4 9-2zM8-2q8-12 22-8q-6 4-4 12q-8-4-10 4q-4-4-9-2z
  wash M-8-4v-10l5 5h6l5-5v10q3 14-8 14t-8-14z
  line M-5-3l3 2M5-3l-3 2M-3 5h6

house
  wash M-16 0v-24h32v24z
  wash M-21-24l21-18 21 18z
  line M-4 0v-14h8v14

domino
  wash M-20-70h20v70h-20z
  line M-17-35h14M-10-54h.5M-13-24h.5M-7-12h.5

coin
  oval 0 0 12 5

puller
  line M-2-16l10 16h6M2-18l20 16 5-3
  put bust @ translate(0 -16) rotate(-26)
  line M-8-34l22 2
