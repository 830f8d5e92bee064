# polyline

A Stet package that ranks a polyline's vertices once, by Visvalingam's effective area, and then gives
nested simplifications for any point budget or area tolerance.
