    0  > write 200
    0  > wait
    4  a has committed its whole log, up to entry 200
    5  > slow b c by 500
    5  > write 5000
    5  > replace b with d
    5  > replace c with e
    7  step 1 (add d) proceeds: configuration (term 1, version 2) with voters a b c d
    9  step 1 (add d) is finished
   11  step 2 (remove b) proceeds: configuration (term 1, version 3) with voters a c d
   13  step 2 (remove b) is finished
   15  step 3 (add e) proceeds: configuration (term 1, version 4) with voters a c d e
   15  new commits must wait: committed writes up to entry 400 are confirmed by only a d (3 voters needed)
   17  step 3 (add e) is finished
   19  step 4 (remove c) is blocked: committed writes up to entry 400 are confirmed by only a d (3 voters needed)
   23  step 4 (remove c) proceeds: configuration (term 1, version 5) with voters a d e
   25  step 4 (remove c) is finished
  111  a has committed its whole log, up to entry 5200

At the end:
  step 1 (add d) is finished
  step 2 (remove b) is finished
  step 3 (add e) is finished
  step 4 (remove c) is finished
  a is the primary, in configuration (term 1, version 5) with voters a d e
