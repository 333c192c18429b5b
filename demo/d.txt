COUNTY LAND REGISTRY   Sheet __
+--------------------------------+
|+-----+---+ 167  |  108  |  109 |
|| 105 |   +---+--+----+--+----+-|
||     | 106   |  111  |  112  | |
|+-----+--+----+---+---+----+--+-|
||  115   |  116   |  117   |    |
|+--------+--------+--------+----|
+--------------------------------+
