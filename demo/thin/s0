LAND REGISTRY  printed 1987-04-06
+----------------------------------------+
|-----+------------+--------------------+|
|     |            |                    ||
|     |            |                    ||
|     |    111     |        110         ||
|     |            |                    ||
|     |            |                    ||
|-----+------------+-----+--------------+|
|     |                  |              ||
|     |                  |     103      ||
|     |       108        |              ||
|     |                  |              ||
|     |                  +--------------+|
|-----++-----------------+              ||
+----------------------------------------+
