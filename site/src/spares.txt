level 1, lone
38  3 41  1
72 68 62  4
52  6 48  2
 3  3 59 69

level 1, chain
 1 21  1 17
77 43 80  5
74  4  8 19
 3  3 81  2

level 1, zero
 1 21  1 17
 3 43 80  0
74  2  8 19
 3  3 81  0

level 2, lone
83 22  3 35
 2  4  6 26
 3  8 57  3
81 28 61  0
37 16  8 16

level 2, chain
83  1 53 35
 2  4  5 26
 3  8 57 32
81 28 61 30
37 16  2  8

level 2, zero
83  7 53 35
 2  4  8 26
 3  8 57 32
81 28 61 30
37  0  0  3

level 3, lone
 3  5 22 14 16
 1 74 45 31 22
 2  4  3 28 25
39 52 35 20 25
22 24  7  7  1

level 3, chain
21 59 32  3  2
 8 60  3 73 40
 4  0 37 70 37
16 25 16 36  3
 3  1  3  4 40

level 3, zero
21 59 32  3  8
 7 60  3  2 40
 2  4 37 70 37
16  0 16 36  0
23  1  3 70 40

level 4, lone
66 34 44 67  5 40
38  5 30  3  7 22
66  3  4 77 55 36
31 20  3  2 27 27
55 32 29  7 49 33
 8 21 22 41  7  3

level 4, chain
 8 34 44 67  7 40
38  5 30  3 28 22
66  3  4 77 55 36
31 20  0  1 27  1
 4 32 29 56 49 33
35 21 22  4  1 30

level 4, zero
 0  0 44 67 57  8
38  5 30  3 28 22
66  3  4 77 55 36
31 20  0  1  3 27
55 32 29  7 49 33
 4 21 22 41  8 30

level 5, lone
 5 56 41 28 29 70 21
 8 20 16 17  3 29  1
59 44  7 23 23  7 19
35 26 23 22 18  4 15
62  4  2  5  3 61 20
 2 33 27 15 16 43 15
48  0 27  8 24  4 16

level 5, chain
24  4 30 31 41 18  8
26  7 53 63 64  1  0
31 29 49  6 58 17 51
 6 38 57 64 75  6 52
25 27  6 23  1 22 30
 0 25  4 50 53  5 44
31 26 46  5  8 16 37

level 5, zero
31  7  6 26 24 24 23
59 37 20  3 35 44  0
76 42 26 38  8  4  0
 7 37  0 38 31 49 25
 8 27 15  4 26 23 27
27 19 16  0  3  6 22
79 48  0  5 37 63  3

level 6, lone
23 22 23 28 15  0 20
28 21  1 57 18 53 44
25 20 20  3 16  2  1
35 26 22 63 19 55 55
30 25 25  3 17  7 33
27 15 16 43 15  6 40
36 23  3 62 19 61 52
 1 20  4 54  7 42  4

level 6, chain
61  6 52 60  6 75  6
29 39 35  4 38 43  3
62 67 63  1 74 81  6
 7 49 47 48 53 55 32
47  3 44 45  1 56 29
46 54  0 45 46  2 26
40 44 39 37 46  6  4
 0 52  8 45 46 60 27

level 6, zero
31 34  0  3 30 25  0
40 40 18  4  3 37 40
65  8 30 68 50  8  0
68  1 28  0 55  6 70
 4 45 21 55  6 42 48
46 46 20  2 38 41  5
 8 31  0 26 22 24 26
70 75  3 75 52 58 70
