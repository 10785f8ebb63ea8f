# Made up. The stiffener at pier 1, whose logger lost power.
curve: stiffener
hertz: 2
4.3
5.0
4.6
5.8
4.4
5.9
13.0
33.7
50.8
28.4
12.7
8.7
