# feedmerge
A Stet package that merges live, slightly disordered feeds into one stream in time order.
