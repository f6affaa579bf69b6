// Divides a polygon into lots that face its roads.

pub module
