// Removes a light set of edges so that chosen nodes can no longer reach each other.

pub module
