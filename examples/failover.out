    0  > write 10
    0  > wait
    2  a has committed its whole log, up to entry 10
    3  > add d
    3  > wait 2
    5  step 1 (add d) proceeds: configuration (term 1, version 2) with voters a b c d
    5  > partition a
    5  > elect b
    5  > wait
    7  b is elected, in configuration (term 2, version 1) with voters a b c
    7  step 1 (add d) is undone by b's election, and will be tried again
    9  b has committed its whole log, up to entry 11
    9  step 1 (add d) proceeds: configuration (term 2, version 2) with voters a b c d
    9  new commits must wait: committed writes up to entry 11 are confirmed by only b c (3 voters needed)
   11  step 1 (add d) is finished
   14  > crash b
   14  > heal
   14  > elect a
   14  a steps down as the primary of term 1: it is standing again
   14  > elect a
   14  a gives up the election for term 2: it is standing again
   14  > wait
   16  c refuses to vote for a: its configuration is older
   16  a gives up the election for term 3: it has adopted a newer configuration
   17  > elect c
   19  c is elected, in configuration (term 4, version 2) with voters a b c d
   23  c has committed its whole log, up to entry 12

At the end:
  step 1 (add d) is finished
  c is the primary, in configuration (term 4, version 2) with voters a b c d
