# Made up. The deck plate, under two cars.
curve: plate
hertz: 2
1.2
1.7
2.8
2.6
3.4
8.5
11.2
7.2
3.3
2.3
1.1
2.0
1.7
2.5
2.1
0.9
1.4
1.8
4.3
9.6
13.6
7.6
5.0
2.8
0.5
2.0
1.1
1.2
2.7
1.1
end: 30
