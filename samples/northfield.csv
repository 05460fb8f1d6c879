over,batter,hand,bowler,direction,distance,height
1,Singh,left,Patel,131,44,0
1,Okafor,right,Patel,34,72,0
1,Okafor,,Patel,39,74,0
1,Okafor,,Patel,291,68,0
2,Okafor,,Jones,43,42,0
2,Okafor,,Jones,40,69,0
2,Singh,,Jones,327,71,0
2,Okafor,,Jones,27,7,0
3,Okafor,,Patel,106,53,0
3,Okafor,,Patel,46,65,0
3,Singh,,Patel,109,35,0
3,Okafor,,Patel,42,70,0
4,Singh,,Jones,100,52,0
4,Okafor,,Jones,113,56,0
4,Singh,,Jones,244,35,0
4,Singh,,Jones,307,5,0
5,Okafor,,Patel,332,5,0
5,Singh,,Patel,253,60,0
5,Okafor,,Patel,40,77,0
5,Okafor,,Patel,58,51,0
6,Okafor,,Jones,46,56,0
6,Singh,,Jones,318,64,0
6,Okafor,,Jones,44,40,0
6,Singh,,Jones,99,64,0
7,Singh,,Patel,249,44,0
7,Okafor,,Patel,39,52,0
7,Okafor,,Patel,298,51,0
7,Okafor,,Patel,36,42,0
8,Singh,,Jones,318,66,0
8,Singh,,Jones,324,73,0
8,Okafor,,Jones,43,79,0
8,Okafor,,Jones,118,48,0
9,Okafor,,Patel,41,43,0
9,Okafor,,Patel,117,58,0
9,Okafor,,Patel,34,61,0
9,Okafor,,Patel,52,41,0
10,Singh,,Jones,317,80,0
10,Singh,,Jones,252,54,0
10,Okafor,,Jones,49,42,0
10,Singh,,Jones,105,40,0
11,Singh,,Patel,246,36,0
11,Okafor,,Patel,284,50,0
11,Singh,,Patel,242,51,0
11,Reid,right,Patel,296,67,0
12,Reid,,Jones,280,54,0
12,Singh,,Jones,316,78,0
12,Reid,,Jones,309,75,15
12,Reid,,Jones,319,44,11
13,Reid,,Khan,306,54,11
13,Reid,,Khan,285,66,0
13,Reid,,Khan,287,51,0
13,Singh,,Khan,115,49,0
14,Reid,,Jones,313,46,7
14,Reid,,Jones,48,5,0
14,Reid,,Jones,289,51,0
14,Reid,,Jones,359,40,0
15,Reid,,Khan,310,46,16
15,Reid,,Khan,291,49,0
15,Singh,,Khan,256,52,0
15,Singh,,Khan,249,75,0
16,Reid,,Jones,301,67,7
16,Singh,,Jones,324,70,0
16,Singh,,Jones,252,37,0
16,Singh,,Jones,325,62,0
17,Reid,,Khan,297,45,0
17,Da Silva,left,Khan,202,18,1
17,Da Silva,,Khan,1,20,0
17,Da Silva,,Khan,348,40,0
18,Reid,,Jones,306,51,9
18,Reid,,Jones,275,40,0
18,Da Silva,,Jones,351,42,0
18,Reid,,Jones,301,72,11
19,Whitcombe,right,Khan,106,39,0
19,Da Silva,,Khan,138,47,0
19,Da Silva,,Khan,1,53,0
19,Whitcombe,,Khan,298,56,0
20,Da Silva,,Jones,16,55,0
20,Da Silva,,Jones,319,72,0
20,Whitcombe,,Jones,99,74,0
20,Whitcombe,,Jones,232,69,0
21,Whitcombe,,Khan,9,4,0
21,Da Silva,,Khan,318,64,0
21,Da Silva,,Khan,311,76,0
21,Whitcombe,,Khan,245,45,0
22,Whitcombe,,Patel,303,50,0
22,Da Silva,,Patel,17,51,0
22,Whitcombe,,Patel,305,67,0
22,Whitcombe,,Patel,239,47,0
23,Da Silva,,Khan,356,21,0
23,Da Silva,,Khan,130,37,0
23,Whitcombe,,Khan,107,66,0
23,Whitcombe,,Khan,15,4,0
24,Whitcombe,,Patel,245,36,0
24,Whitcombe,,Patel,351,12,0
24,Da Silva,,Patel,349,11,0
24,Da Silva,,Patel,144,53,0
25,Whitcombe,,Khan,247,47,0
25,Da Silva,,Khan,133,34,0
25,Zhou,right,Khan,308,70,14
25,Zhou,,Khan,165,18,1
26,Zhou,,Patel,311,67,7
26,Zhou,,Patel,169,15,1
26,Zhou,,Patel,317,76,15
26,Zhou,,Patel,164,16,1
27,Zhou,,Khan,164,17,1
27,Zhou,,Khan,312,52,16
