# Timberline Conference, before the last weekend.
teams: Alder, Birch State, Cedar, Elm Tech, Juniper, Maple

# First meetings
Alder 68, Birch State 62
Alder 66, Cedar 84
Alder 61, Elm Tech 76
Alder 56, Juniper 72
Alder 80, Maple 78
Birch State 56, Cedar 83
Birch State 66, Elm Tech 77
Birch State 70, Juniper 60
Birch State 63, Maple 59
Cedar 78, Elm Tech 60
Cedar 75, Juniper 61
Cedar 70, Maple 69
Elm Tech 66, Juniper 77
Elm Tech 69, Maple 60
Juniper 65, Maple 61

# Return games
Birch State 59, Alder 70
Cedar 82, Alder 83
Elm Tech 66, Alder 57
Juniper 60, Alder 84
Elm Tech 63, Birch State 70
Juniper 84, Birch State 62
Maple 63, Birch State 61
Elm Tech 85, Cedar 56
Juniper 63, Cedar 76
Maple 72, Cedar 70
Maple 81, Elm Tech 72
Maple 56, Juniper 82

# Still to play
Alder vs Maple
Birch State vs Cedar
Elm Tech vs Juniper
