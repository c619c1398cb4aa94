$MeshFormat
2.2 0 8
$EndMeshFormat
$Nodes
9
1 0 0 0
2 2.5 0 0
3 5 0 0
4 0 2 0.1
5 2.5 2 0.1
6 5 2 0.1
7 0 4 0
8 2.5 4 0
9 5 4 0
$EndNodes
$Elements
4
101 3 2 1 1 1 2 5 4
102 3 2 1 1 2 3 6 5
103 3 2 1 1 4 5 8 7
104 3 2 1 1 5 6 9 8
$EndElements
