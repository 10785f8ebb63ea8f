# Made up. The north hanger, under one truck.
curve: bolted
hertz: 2
39.8
40.4
39.7
40.1
40.7
41.0
54.2
96.0
128.4
86.0
55.5
47.2
31.8
45.4
37.9
38.3
44.0
38.0
41.4
41.3
end: 20
