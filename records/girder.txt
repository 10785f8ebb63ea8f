# Made up. Girder 2 at midspan, under three trucks.
curve: coverplate
hertz: 2
11.6
11.4
11.8
11.4
11.3
12.5
19.1
36.8
50.4
31.3
18.9
14.9
8.1
13.7
10.9
11.8
14.0
11.3
12.9
11.8
11.1
12.8
12.1
12.5
12.8
11.1
12.4
13.2
20.7
44.9
63.9
38.4
22.1
17.0
7.6
14.9
11.8
11.0
14.6
11.0
12.6
12.2
11.4
12.6
11.1
11.6
12.8
11.4
16.0
29.5
38.5
26.3
16.7
14.1
10.5
13.1
11.5
10.9
13.2
10.8
end: 60
