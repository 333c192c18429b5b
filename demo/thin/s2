LAND REGISTRY  printed 1987-12-12
+----------------------------------------+
||         115          |     109     |  |
||                      |             |  |
|+----------------------+             |  |
||                      +-------------++-|
||                      |              | |
||         114          |              | |
||                      |     107      | |
||                      |              | |
|+----------------------+              | |
||                      +--------------+-|
||         113          |     106      | |
||                      |              | |
|+----------------------+--------------+-|
+----------------------------------------+
