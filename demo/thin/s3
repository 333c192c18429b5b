LAND REGISTRY  printed 1987-10-17
+----------------------------------------+
|+----------------------+-------------+--|
||                      |             |  |
||         117          |             |  |
||                      |     112     |  |
|+----------------------+             |  |
||         116          |             |  |
||                      +-------------+--|
|+----------------------+             |  |
||                      |             |  |
||         115          |     109     |  |
||                      |             |  |
|+----------------------+             |  |
||                      +-------------++-|
+----------------------------------------+
