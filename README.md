# Repairs From Nearby Fragments

A TCP server that rebuilds a lost fragment of a preserved collection from the cheapest sufficient
uploads of the libraries that keep the other fragments.
