// Simplifies a polyline progressively, by Visvalingam's effective area.

pub module
