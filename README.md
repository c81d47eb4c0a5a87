# Which Herd Has Split
A server that collects sparse positions from horses' collars, follows the bands as they part and
rejoin, and tells the family which horses need fetching.
