63 18 19
41 41 18

35 27 24 14
32 17 38 13

28 19 20 15 18
22 32 16 14 16

25 10 24 18 16  7
22 18 20 13 18  9

17 16 16 16 13 16  6
13 17 11 13 17 19 10

21 12 12 12 12  9 13  9
23 13 10 13  8 13  7 13

27 36 13 18  6
26 25 22 21  6
39 10 24 18  9

38 17 14 10 14  7
26 27 22 11  7  7
25 19 19 11 12 14

21 12 14 18 15 15  5
20 20 21  9 16 10  4
24 16 19 14  9 13  5

22 18 19  9  9 11  6  6
25 13 14 15 11  4  9  9
12 22 20 16  7 11  6  6

15 11 14 13 15 13  5 11  3
10 17 14 13  7 15  8 14  2
16 16 15 16 14  5  7  9  2

16 13 16  6 15  8  8  7  9  2
15 17 15  4 16 10  3  6  7  7
17 16 16 11 17  6  5  4  5  3

21 14 18 17 14  9  7
27 23 11 19  6  8  6
15 17 28 15 11  7  7
26 20 19 11 11  6  7

14 18 17 15  8 10  8 10
16 26 12  9 14 13  5  5
19 19 18 14 13  9  5  3
22 24 16 10  8  9  4  7

11 11 14 12 10 13 11 11  7
20 11 10 12  7 14 13  4  9
22 11 11 10 16  7  7  8  8
14 16 17  9  8  8 12  8  8

 9 13 12 11 13  7 12  6 10  7
22 14  8 11  9 11  6  4  9  6
18 10 12 12  9  3 13  8 10  5
17  9 15  6  8 10 10  9  7  9

10  6 13 10 11 10 11 13 10  3  3
12 10 12  9  8 11  8  8 12  3  7
 9 17 12 13  5 10  6  5  9  5  9
 7 18 13 12 10  8  7 10  6  5  4

15 19 13 10 11  6  7  4  4  3  4  4
11 17  5 11 14  7  7  6  6  4  6  6
13  6 13 14 12  7  6  6  5  6  5  7
 9 18 11 13 12  6  4  5  6  7  4  5

15  8 14  9 14  5  8  8 10  9
11 16  9 15 12  8  9  8  5  7
11  7 13 13 10 11 12  9  6  8
19 13 16 11 12  4  6  7  7  5
18 17 13 15  6  7  7  8  5  4

 7 17 11  9  8  8  7  6 11  8  8
15  7 11 10 11  7  8 10  7  7  7
 9 10 13  7 13 10  9  6  6  9  8
13  6 13 10  5 12  8  8 10  9  6
15 18 15  9  9 10  2  8  3  7  4

17  9 14 14  9  6  2  8  8  4  4  5
14  8  6 13 11 11  5 10  5  4  7  6
16 17 10 11  8  7  3  3 12  6  3  4
15 14  9 14  7 10  5  9  7  4  3  3
14 10 14 12 15  7  5  6  5  5  4  3
