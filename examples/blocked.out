    0  > crash c
    0  > write 10
    0  > wait
    2  a has committed its whole log, up to entry 10
    3  > add d
    3  > wait 2
    5  step 1 (add d) proceeds: configuration (term 1, version 2) with voters a b c d
    5  new commits must wait: committed writes up to entry 10 are confirmed by only a b (3 voters needed)
    5  > crash d
    5  > wait
    7  step 1 (add d) has begun but isn't finished: configuration (term 1, version 2) is confirmed by only a b (3 voters needed)
    8  > stall d
    8  > restart d
    8  > add e
    8  > wait
   10  step 1 (add d) is finished
   12  step 2 (add e) is blocked: committed writes up to entry 10 are confirmed by only a b (3 voters needed)
   13  > resume d
   15  step 2 (add e) proceeds: configuration (term 1, version 3) with voters a b c d e
   17  step 2 (add e) is finished

At the end:
  step 1 (add d) is finished
  step 2 (add e) is finished
  a is the primary, in configuration (term 1, version 3) with voters a b c d e
