COUNTY LAND REGISTRY   Sheet __
+--------------------------------+
|                                |
|                                |
|                                |
|--------------------------------|
|                                |
|                                |
+--------------------------------+
