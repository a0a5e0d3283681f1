# The primary is replaced while 5,000 entries are backed up. It hands over once b has nearly caught
# up, and the writes that come meanwhile are held for b.
voters a b c
spares d
write 5000
hand over to b
replace a with d
wait 99
write 1200
wait 1
status
