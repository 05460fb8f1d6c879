direction,distance,height
295,64,0
164,16,1
351,23,0
38,50,0
76,13,0
98,68,0
309,48,12
223,46,0
290,38,0
41,63,0
341,49,0
63,59,0
147,55,0
168,16,1
90,32,0
111,45,0
41,47,0
38,81,0
39,77,0
105,61,0
79,26,0
299,52,6
42,51,0
21,9,0
138,43,0
47,82,0
287,57,0
308,47,6
43,80,0
309,44,6
39,48,0
43,79,0
9,4,0
291,53,0
162,18,1.5
0,52,0
25,5,0
82,14,0
58,57,0
53,24,0
319,79,14
218,45,0
315,78,18
108,71,0
287,66,0
221,40,0
300,44,9
51,40,0
115,75,0
42,64,0
110,61,0
357,7,0
55,31,0
337,50,0
41,48,0
140,42,0
346,59,0
106,44,0
281,45,0
225,52,0
