LAND REGISTRY  printed 1987-04-07
+----------------------------------------+
|     |       108        |              ||
|     |                  |              ||
|     |                  +--------------+|
|-----++-----------------+              ||
|      |                 |     102      ||
|      |                 |              ||
|      |       105       |              ||
|      |                 +--------------+|
|      |                 |              ||
|------+-----------------+     101      ||
|      |       104       |              ||
|      |                 |              ||
|------+-----------------+--------------+|
+----------------------------------------+
