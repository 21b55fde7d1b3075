# Half a ball, 100 mm in radius.
v 100.000 0.000 0.000
v 92.388 38.268 0.000
v 70.711 70.711 0.000
v 38.268 92.388 0.000
v 0.000 100.000 0.000
v -38.268 92.388 0.000
v -70.711 70.711 0.000
v -92.388 38.268 0.000
v -100.000 0.000 0.000
v -92.388 -38.268 0.000
v -70.711 -70.711 0.000
v -38.268 -92.388 0.000
v 0.000 -100.000 0.000
v 38.268 -92.388 0.000
v 70.711 -70.711 0.000
v 92.388 -38.268 0.000
v 96.593 0.000 25.882
v 89.240 36.964 25.882
v 68.301 68.301 25.882
v 36.964 89.240 25.882
v 0.000 96.593 25.882
v -36.964 89.240 25.882
v -68.301 68.301 25.882
v -89.240 36.964 25.882
v -96.593 0.000 25.882
v -89.240 -36.964 25.882
v -68.301 -68.301 25.882
v -36.964 -89.240 25.882
v 0.000 -96.593 25.882
v 36.964 -89.240 25.882
v 68.301 -68.301 25.882
v 89.240 -36.964 25.882
v 86.603 0.000 50.000
v 80.010 33.141 50.000
v 61.237 61.237 50.000
v 33.141 80.010 50.000
v 0.000 86.603 50.000
v -33.141 80.010 50.000
v -61.237 61.237 50.000
v -80.010 33.141 50.000
v -86.603 0.000 50.000
v -80.010 -33.141 50.000
v -61.237 -61.237 50.000
v -33.141 -80.010 50.000
v 0.000 -86.603 50.000
v 33.141 -80.010 50.000
v 61.237 -61.237 50.000
v 80.010 -33.141 50.000
v 70.711 0.000 70.711
v 65.328 27.060 70.711
v 50.000 50.000 70.711
v 27.060 65.328 70.711
v 0.000 70.711 70.711
v -27.060 65.328 70.711
v -50.000 50.000 70.711
v -65.328 27.060 70.711
v -70.711 0.000 70.711
v -65.328 -27.060 70.711
v -50.000 -50.000 70.711
v -27.060 -65.328 70.711
v 0.000 -70.711 70.711
v 27.060 -65.328 70.711
v 50.000 -50.000 70.711
v 65.328 -27.060 70.711
v 50.000 0.000 86.603
v 46.194 19.134 86.603
v 35.355 35.355 86.603
v 19.134 46.194 86.603
v 0.000 50.000 86.603
v -19.134 46.194 86.603
v -35.355 35.355 86.603
v -46.194 19.134 86.603
v -50.000 0.000 86.603
v -46.194 -19.134 86.603
v -35.355 -35.355 86.603
v -19.134 -46.194 86.603
v 0.000 -50.000 86.603
v 19.134 -46.194 86.603
v 35.355 -35.355 86.603
v 46.194 -19.134 86.603
v 25.882 0.000 96.593
v 23.912 9.905 96.593
v 18.301 18.301 96.593
v 9.905 23.912 96.593
v 0.000 25.882 96.593
v -9.905 23.912 96.593
v -18.301 18.301 96.593
v -23.912 9.905 96.593
v -25.882 0.000 96.593
v -23.912 -9.905 96.593
v -18.301 -18.301 96.593
v -9.905 -23.912 96.593
v 0.000 -25.882 96.593
v 9.905 -23.912 96.593
v 18.301 -18.301 96.593
v 23.912 -9.905 96.593
v 0 0 100
g sides
f 1 2 18 17
f 2 3 19 18
f 3 4 20 19
f 4 5 21 20
f 5 6 22 21
f 6 7 23 22
f 7 8 24 23
f 8 9 25 24
f 9 10 26 25
f 10 11 27 26
f 11 12 28 27
f 12 13 29 28
f 13 14 30 29
f 14 15 31 30
f 15 16 32 31
f 16 1 17 32
f 17 18 34 33
f 18 19 35 34
f 19 20 36 35
f 20 21 37 36
f 21 22 38 37
f 22 23 39 38
f 23 24 40 39
f 24 25 41 40
f 25 26 42 41
f 26 27 43 42
f 27 28 44 43
f 28 29 45 44
f 29 30 46 45
f 30 31 47 46
f 31 32 48 47
f 32 17 33 48
f 33 34 50 49
f 34 35 51 50
f 35 36 52 51
f 36 37 53 52
f 37 38 54 53
f 38 39 55 54
f 39 40 56 55
f 40 41 57 56
f 41 42 58 57
f 42 43 59 58
f 43 44 60 59
f 44 45 61 60
f 45 46 62 61
f 46 47 63 62
f 47 48 64 63
f 48 33 49 64
f 49 50 66 65
f 50 51 67 66
f 51 52 68 67
f 52 53 69 68
f 53 54 70 69
f 54 55 71 70
f 55 56 72 71
f 56 57 73 72
f 57 58 74 73
f 58 59 75 74
f 59 60 76 75
f 60 61 77 76
f 61 62 78 77
f 62 63 79 78
f 63 64 80 79
f 64 49 65 80
f 65 66 82 81
f 66 67 83 82
f 67 68 84 83
f 68 69 85 84
f 69 70 86 85
f 70 71 87 86
f 71 72 88 87
f 72 73 89 88
f 73 74 90 89
f 74 75 91 90
f 75 76 92 91
f 76 77 93 92
f 77 78 94 93
f 78 79 95 94
f 79 80 96 95
f 80 65 81 96
g crown
f 81 82 97
f 82 83 97
f 83 84 97
f 84 85 97
f 85 86 97
f 86 87 97
f 87 88 97
f 88 89 97
f 89 90 97
f 90 91 97
f 91 92 97
f 92 93 97
f 93 94 97
f 94 95 97
f 95 96 97
f 96 81 97
