# lots
A package that divides polygons into lots.
