COUNTY LAND REGISTRY   Sheet __
+--------------------------------+
|+---------+----------+--------+-|
||  101    |   102    |  103   | |
||         +------+---+---+----+-|
|+-----+---+ 107  |  108  |  109 |
|| 105 |   +---+--+----+--+----+-|
||     | 106   |  111  |  112  | |
+--------------------------------+
