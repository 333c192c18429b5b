COUNTY LAND REGISTRY   Sheet __
+--------------------------------+
|----------+--------+-----------+|
|   102    |  103   |    104    ||
|------+---+---+----+--+--------+|
| 107  |  108  |  109  |  110   ||
|---+--+----+--+----+--+---+----+|
|   |  111  |  112  | 113  | 114||
+--------------------------------+
