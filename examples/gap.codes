line EL electric
line GAS gas
start ST
end END
lost LS
depth D m
