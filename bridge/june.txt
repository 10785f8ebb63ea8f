# Made up. The north girder in June, when its logger lost three samples.
curve: coverplate
hertz: 2
11.8
24.6
47.3
12.0
NaN
NaN
NaN
11.4
21.9
62.7
35.1
7.9
14.2
11.6
end: 14
