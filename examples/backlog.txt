# Two of three voters have slow logs, and a backlog builds up. Both are replaced without waiting
# for it, and their replacements then clear it.
voters a b c
spares d e
write 200
wait
slow b c by 500
write 5000
replace b with d
replace c with e
