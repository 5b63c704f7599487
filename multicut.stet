// Removes a light set of edges so that chosen nodes can no longer reach each other.

pub module

import ./src/graphs

pub type Edge = graphs.Edge
pub type Graph = graphs.Graph
pub type InvalidGraph = graphs.InvalidGraph
