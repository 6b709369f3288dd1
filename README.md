# solarset

Turns roof measurements and equipment figures into a solar panel layout, series chains and a parts
list, for a homeowner to take to installers. examples/house.json shows the input.
