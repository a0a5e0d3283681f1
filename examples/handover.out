    0  > write 5000
    0  > hand over to b
    0  > replace a with d
    0  > wait 99
    2  step 1 (hand over to b) is blocked: b has more than 100 entries to confirm; all but the last 100 entries are confirmed by only a (2 voters needed)
   98  step 1 (hand over to b) proceeds: new writes are held
   99  > write 1200
   99  the writes are held
   99  > wait 1
  100  a has committed its whole log, up to entry 5000
  100  a steps down as the primary of term 1: it is handing over
  100  step 1 (hand over to b) has begun but isn't finished: there is no primary
  100  > status
  100  a: follower, term 1, log 5000, configuration (term 1, version 1) with voters a b c
  100  b: candidate (votes from b, 2 needed), term 2, log 5000, configuration (term 1, version 1) with voters a b c
  100  c: follower, term 1, log 5000, configuration (term 1, version 1) with voters a b c
  100  d: not a voter, term 1, log 0, configuration (term 1, version 1) with voters a b c
  100  step 1 (hand over to b) has begun but isn't finished: there is no primary
  100  step 2 (add d) is queued behind step 1
  100  step 3 (remove a) is queued behind step 1
  100  held writes: 1200
  102  b is elected, in configuration (term 2, version 1) with voters a b c
  102  b takes the held writes, up to entry 6201
  102  step 1 (hand over to b) is finished
  104  step 2 (add d) proceeds: configuration (term 2, version 2) with voters a b c d
  106  step 2 (add d) is finished
  108  step 3 (remove a) proceeds: configuration (term 2, version 3) with voters b c d
  110  step 3 (remove a) is finished
  128  b has committed its whole log, up to entry 6201

At the end:
  step 1 (hand over to b) is finished
  step 2 (add d) is finished
  step 3 (remove a) is finished
  b is the primary, in configuration (term 2, version 3) with voters b c d
