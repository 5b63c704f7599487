# multicut
Removes a light set of edges so that chosen nodes, or listed pairs of nodes, can no longer reach each other.
