w1 run pay        # too early: it pays the old payee
w2 run share      # too early: it divides by zero
w3 run hire
w3 validate pay   # its write of balance[1] becomes a warning
w2 run audit      # pauses at that warning
w1 run pay
w2 run audit
commit
