# Made up. The north girder in May, under one truck.
curve: coverplate
hertz: 2
11.5
12.1
19.4
38.2
55.6
33.0
17.8
8.4
13.5
11.2
end: 10
