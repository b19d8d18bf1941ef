# underlay

Draws a measured perspective grid for a chosen camera, as an SVG sheet to sketch over.
