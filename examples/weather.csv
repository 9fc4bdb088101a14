scenario,east_field,lower
dry year,10,
flood,1e3,-7/3
