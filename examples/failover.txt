# The primary is cut off just as it begins a step. Its successor has never heard of the step, so it
# takes it again. Then a node that missed all this stands for election.
voters a b c
spares d
write 10
wait
add d
wait 2
partition a
elect b
wait
crash b
heal
elect a
elect a
wait
elect c
