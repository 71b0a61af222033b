# The cables and pipes, and the utility that each belongs to.
line EL electric
line SV electric   # a service, which may branch from EL
line GAS gas

start ST
end END
branch BR:   # BR:103 leaves point 103, and BR:EL1 leaves EL1's latest point
lost LS      # the last point before the signal was lost
poor PF      # a shot that may be well off the cable, which its line leaves out
depth D m    # D0.6

# The parts of the buried network, and what else is shot, with the type of each.
asset MH manhole
asset VLV stop valve
mark CP control point
