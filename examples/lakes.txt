# A pollutant runs off two fields into three lakes, and ends up in the sediment.
next east_field = 3/4 east_field
next west_field = 3/4 west_field
next upper = 1/2 upper + 1/10 middle + 1/4 east_field
next middle = 2/5 upper + 3/5 middle + 1/8 west_field
next lower = 1/5 middle + 0.9 lower
next sediment = sediment + upper/10 + middle/10 + lower/10

watch in_water = upper + middle + lower

start east_field = 40
start west_field = 25
start upper = 1/3
start lower = 2
