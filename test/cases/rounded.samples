-72
-25
21
7
40
-27
54
-78
-43
2
27
4
45
-42
40
-41
40
-40
40
-42
38
-36
44
-52
23
-4
50
-59
10
14
29
3
47
-48
30
-19
54
-78
-40
5
24
11
37
-18
56
-85
-65
-46
0
27
3
46
-46
34
-25
52
-73
-28
19
10
37
-16
56
-85
-64
-43
5
24
11
37
-17
57
-85
-65
-45
2
26
6
44
-36
46
-57
13
10
35
-12
56
-82
-53
-18
29
-7
53
-70
-18
24
4
45
-42
40
-40
41
-41
39
-37
44
-50
25
-7
52
-67
-9
25
5
45
-39
42
-46
32
-22
54
-76
-37
10
21
18
27
10
40
-24
55
-81
-53
-19
29
-6
53
-69
-15
25
3
46
-43
37
-32
49
-61
4
20
18
27
11
39
-20
57
-84
-62
-38
12
18
25
14
35
-9
56
-78
-42
2
28
4
47
-45
35
-26
53
-71
-23
22
8
42
-29
53
-72
-26
20
10
39
-19
57
-84
-63
-42
7
24
14
35
-8
56
-78
-43
0
29
2
50
-53
21
1
48
-47
32
-18
55
-76
-39
7
25
12
39
-17
58
-84
-64
-44
2
28
5
47
-41
40
-37
44
-45
32
-18
56
-76
-38
7
26
12
40
-19
58
-83
-62
-40
9
23
18
31
5
49
-46
33
-18
56
-75
-38
8
26
13
38
-13
59
-82
-61
-39
11
22
21
27
15
38
-11
58
-81
-55
-25
26
4
49
-45
35
-20
56
-74
-34
13
22
23
25
21
28
15
39
-11
59
-81
-58
-31
21
13
39
-13
59
-82
-61
-39
10
24
19
32
6
50
-44
35
-18
57
-74
-35
11
25
18
35
1
55
-60
2
25
15
38
-8
59
-78
-50
-15
33
-3
57
-67
-15
28
7
49
-38
43
-36
44
-38
43
-34
47
-45
32
-10
58
-72
-31
16
22
28
19
35
3
55
-56
10
21
27
20
34
5
53
-51
21
9
46
-28
54
-63
-8
30
7
50
-40
41
-28
53
-57
7
25
21
33
10
49
-34
48
-45
32
-7
58
-69
-23
24
15
41
-10
61
-79
-57
-34
16
23
28
23
32
13
47
-25
57
-67
-19
27
12
46
-23
58
-70
-29
18
24
29
21
37
5
56
-55
12
23
28
23
34
12
50
-31
52
-49
23
11
48
-25
56
-62
-7
31
9
52
-38
42
-24
56
-59
1
31
13
49
-25
57
-62
-8
32
10
53
-38
43
-24
56
-58
2
31
14
48
-23
59
-65
-18
28
15
47
-18
61
-72
-39
3
37
4
59
-56
7
30
20
42
-2
63
-71
-37
5
37
6
58
-52
16
23
34
18
48
-15
63
-74
-47
-13
36
4
60
-56
5
32
18
48
-15
64
-74
-48
-16
35
7
59
-49
21
20
42
3
63
-64
-18
29
19
47
-10
66
-76
-55
-35
13
34
18
49
-15
64
-71
-40
-2
40
2
63
-63
-15
31
17
50
-16
64
-68
-33
11
37
14
56
-34
47
-21
59
-52
11
32
24
44
4
65
-62
-16
31
20
49
-10
67
-73
-51
-27
24
28
37
21
50
-10
67
-73
-51
-27
24
28
37
23
49
-6
68
-73
-54
-35
11
39
14
59
-38
40
-2
66
-63
-22
25
29
38
24
49
-5
69
-73
-53
-34
12
40
16
59
-33
47
-14
65
-59
-10
35
19
55
-19
63
-55
0
38
16
59
-31
49
-17
63
-51
8
38
21
55
-17
65
-57
-6
37
18
58
-25
57
-33
44
-3
69
-63
-26
20
39
25
52
-4
71
-70
-50
-31
16
41
20
60
-25
57
-30
48
-9
68
-59
-16
31
30
45
17
64
-38
37
13
64
-39
35
18
61
-26
56
-24
57
-26
53
-17
63
-42
26
31
45
21
62
-25
56
-23
58
-27
52
-13
67
-50
7
42
21
62
-24
57
-23
57
-22
58
-25
54
-15
65
-43
23
36
39
37
41
34
48
19
67
-36
38
18
65
-29
50
-2
72
-59
-21
25
42
31
53
8
75
-62
-30
9
49
12
73
-53
-4
41
26
61
-12
70
-50
1
44
23
65
-23
59
-18
63
-27
51
1
74
-57
-20
25
45
30
59
-1
76
-63
-41
-15
36
34
52
18
73
-45
14
45
27
64
-12
70
-43
17
45
29
63
-7
74
-53
-10
37
36
51
24
70
-28
49
10
76
-52
-7
40
34
57
13
78
-56
-22
22
51
23
72
-31
42
24
69
-21
60
-9
71
-37
28
42
44
45
44
45
44
45
43
47
40
54
26
73
-28
47
20
74
-35
33
40
51
33
65
-3
78
-52
-13
34
46
42
53
31
70
-14
68
-22
56
7
80
-52
-15
31
50
36
65
4
82
-58
-34
-7
45
36
64
8
83
-58
-38
-18
30
52
35
68
-1
80
-48
-7
40
45
52
41
61
20
82
-49
-8
39
47
49
49
49
48
51
45
56
35
71
-6
77
-34
29
50
43
61
25
82
-39
16
54
32
75
-14
67
-5
76
-28
41
42
61
26
82
-37
22
55
35
74
-7
76
-24
48
35
73
-3
80
-34
26
55
39
71
4
84
-46
-8
38
54
44
66
20
87
-50
-20
17
62
24
86
-41
7
53
40
72
6
86
-47
-13
29
62
30
84
-30
34
54
49
62
36
81
-16
62
18
88
-43
-2
44
53
54
55
54
57
51
61
42
76
2
84
-33
23
60
38
80
-9
72
1
81
-22
47
46
68
28
90
-39
6
52
48
69
29
90
-38
7
53
48
70
27
91
-42
-5
40
62
43
79
4
86
-29
28
62
42
81
-2
80
-11
66
23
92
-39
2
49
57
59
59
60
58
61
54
68
41
86
-10
68
22
93
-38
0
46
62
52
73
31
94
-38
0
45
63
51
77
23
96
-45
-25
-6
40
67
44
86
-2
80
2
82
-4
75
15
93
-32
14
60
51
79
23
98
-44
-23
-3
44
67
49
84
10
92
-27
27
67
45
88
-2
79
12
92
-22
39
67
51
83
17
97
-35
0
44
71
46
90
-3
77
19
97
-30
13
60
58
75
43
96
-18
47
65
62
73
52
88
10
93
-16
50
64
65
68
64
71
58
82
31
102
-38
-17
6
55
66
65
70
61
78
44
99
-18
43
71
56
87
23
102
-34
-5
31
77
40
101
-24
26
70
53
91
14
96
-14
50
69
65
78
53
95
4
84
21
100
-20
32
74
53
95
6
87
15
96
-5
67
55
92
19
101
-19
32
75
54
96
8
90
13
94
3
80
36
106
-25
14
60
73
67
82
54
100
0
76
47
103
-10
53
74
67
84
51
104
-10
55
74
69
83
55
102
1
76
50
104
-5
64
67
84
55
103
0
74
55
101
8
87
32
108
-21
21
67
73
79
71
87
54
107
-6
59
76
74
82
66
95
35
112
-28
-5
19
69
74
83
68
95
39
114
-28
-8
11
56
85
60
105
8
86
44
112
-17
25
72
75
85
67
100
31
112
-17
24
71
78
82
77
86
69
99
36
115
-21
8
44
90
53
114
-11
38
83
66
103
28
110
-3
58
85
70
101
37
116
-19
10
48
92
54
116
-10
37
83
70
103
37
117
-16
17
60
92
61
114
2
68
82
84
86
82
90
75
102
46
121
-21
-1
18
63
92
67
112
16
93
51
119
-10
31
78
83
90
80
99
60
120
-7
41
87
75
106
44
122
-16
11
43
93
65
117
9
78
81
97
70
116
16
92
62
120
4
65
92
78
108
46
124
-14
11
40
92
73
114
29
111
26
105
42
121
0
53
95
74
116
28
109
35
116
18
91
71
118
24
103
51
126
-5
33
79
95
85
107
62
128
-7
27
68
102
70
124
9
72
96
85
109
61
130
-9
17
47
98
74
122
24
101
64
128
3
53
97
80
118
41
123
13
77
97
91
107
75
126
16
84
92
102
87
114
58
133
-8
12
31
77
104
80
124
32
112
52
130
5
53
99
86
118
52
132
0
35
78
107
80
127
27
103
74
130
18
84
99
99
104
96
111
80
130
24
95
89
118
63
137
-4
17
37
85
106
91
121
59
137
-1
25
55
106
83
130
34
112
67
137
6
45
91
105
99
114
85
132
30
105
83
132
33
109
77
137
18
75
110
89
130
45
127
41
120
58
137
15
65
109
90
130
48
130
36
112
77
140
17
70
112
90
133
45
126
52
133
35
108
88
135
40
118
72
143
12
50
96
112
102
123
81
144
13
53
99
