# People face right. A person stands on the origin, and a bust or a sitter sits on it.

head
  oval 0 0 10 10
  wash M8-3q11 3 1 6
  oval 4 -3 .6 .6
  line M2 5h3M-4-9l-3-4M0-10l-1-5

bust
  wash M-9 0q-2-24 9-27q11 3 9 27z
  put head @ translate(0 -36)

person
  line M-4-18v18h-5M4-18v18h6
  put bust @ translate(0 -18)

walker
  line M-4-18l-4 10-9 4 1 4M4-18l8 8 1 10h6
  put bust @ translate(0 -18)

sitter
  line M2-2h16v16h6M0 0h12v17h5
  put bust

ground
  line M10 182h300M34 189h26M130 190h18M236 189h34

sea
  wash M-10 0q10 9 20 0 10 9 20 0 10 9 20 0 10 9 20 0 10 9 20 0 10 9 20 0 10 9 20 0 10 9 20 0 10 9 20 0 10 9 20 0 10 9 20 0 10 9 20 0 10 9 20 0 10 9 20 0 10 9 20 0 10 9 20 0 10 9 20 0v140h-340z
  line M24 24q7 5 14 0 7 5 14 0M140 32q7 5 14 0 7 5 14 0M240 20q7 5 14 0 7 5 14 0

cloud
  wash M-34 14a13 13 0 0 1-2-26a17 17 0 0 1 29-10a19 19 0 0 1 33 9a14 14 0 0 1 6 27z

drop
  wash M0-6q7 9 0 10q-7-1 0-10z

egg
  wash M0-14c7 0 11 11 11 17a11 11 0 0 1-22 0c0-6 4-17 11-17z

flame
  wash M0 0c-16-2-14-17-6-26q1 7 4 8q-1-11 7-19c0 13 16 32-5 37z

liner
  wash M-24-28v-17h11v17M2-28v-17h11v17
  wash M-36-16v-13h62v13
  wash M-52-16h108l-16 28h-84z
  line M-34-8h1M-20-8h1M-6-8h1M8-8h1M22-8h1M-28-22h46M-24-40h11M2-40h11

deck-chair
  wash M-14-26q2 18 24 16l2 4q-28 3-31-19z
  line M-17-27l25 27M12-9l-26 9M-13-22l-6 22
