# A step waits until a majority of the current voters holds the configuration and the committed
# writes. Here the configuration is missing first, and then the writes are.
voters a b c
spares d e
crash c
write 10
wait
add d
wait 2
crash d
wait
stall d
restart d
add e
wait
resume d
