<svg xmlns="http://www.w3.org/2000/svg" viewBox="0 0 67 55" width="670" height="550">
<title>Greek key border</title>
<rect width="67" height="55" fill="#fbf8f1"/>
<path id="walls" d="M3.375,48.875 20.875,48.875 20.875,51.75 41.525,51.75 41.525,48.875 63.625,48.875 63.625,3.125 3.375,3.125Z" fill="none" stroke="#b5562f" stroke-width="2.4"/>
<path id="floor" d="M3.375,48.875 20.875,48.875 20.875,51.75 41.525,51.75 41.525,48.875 63.625,48.875 63.625,3.125 3.375,3.125Z" fill="#f0dfbd" stroke="#f0dfbd" stroke-width="0"/>
<path id="border" d="M11,46 11,42 15,42 15,45 13,45 13,44 14,44 14,43 12,43 12,46 16,46 16,42 20,42 20,45 18,45 18,44 19,44 19,43 17,43 17,46 21,46 21,42 25,42 25,45 23,45 23,44 24,44 24,43 22,43 22,46 26,46 26,42 30,42 30,45 28,45 28,44 29,44 29,43 27,43 27,46 31,46 31,42 35,42 35,45 33,45 33,44 34,44 34,43 32,43 32,46 36,46 36,42 40,42 40,45 38,45 38,44 39,44 39,43 37,43 37,46 41,46 41,42 45,42 45,45 43,45 43,44 44,44 44,43 42,43 42,46 46,46 46,42 50,42 50,45 48,45 48,44 49,44 49,43 47,43 47,46 51,46 51,42 55,42 55,45 53,45 53,44 54,44 54,43 52,43 52,46 56,46 56,42 59,42 59,45 58,45 58,43 57,43 57,46 60,46 60,41 56,41 56,37 59,37 59,39 58,39 58,38 57,38 57,40 60,40 60,36 56,36 56,32 59,32 59,34 58,34 58,33 57,33 57,35 60,35 60,31 56,31 56,27 59,27 59,29 58,29 58,28 57,28 57,30 60,30 60,26 56,26 56,22 59,22 59,24 58,24 58,23 57,23 57,25 60,25 60,21 56,21 56,17 59,17 59,19 58,19 58,18 57,18 57,20 60,20 60,16 56,16 56,12 59,12 59,14 58,14 58,13 57,13 57,15 60,15 60,11 56,11 56,8 59,8 59,9 57,9 57,10 60,10 60,7 55,7 55,11 51,11 51,8 53,8 53,9 52,9 52,10 54,10 54,7 50,7 50,11 46,11 46,8 48,8 48,9 47,9 47,10 49,10 49,7 45,7 45,11 41,11 41,8 43,8 43,9 42,9 42,10 44,10 44,7 40,7 40,11 36,11 36,8 38,8 38,9 37,9 37,10 39,10 39,7 35,7 35,11 31,11 31,8 33,8 33,9 32,9 32,10 34,10 34,7 30,7 30,11 26,11 26,8 28,8 28,9 27,9 27,10 29,10 29,7 25,7 25,11 21,11 21,8 23,8 23,9 22,9 22,10 24,10 24,7 20,7 20,11 16,11 16,8 18,8 18,9 17,9 17,10 19,10 19,7 15,7 15,11 11,11 11,8 13,8 13,9 12,9 12,10 14,10 14,7 10,7 10,11 7,11 7,8 8,8 8,10 9,10 9,7 6,7 6,12 10,12 10,16 7,16 7,14 8,14 8,15 9,15 9,13 6,13 6,17 10,17 10,21 7,21 7,19 8,19 8,20 9,20 9,18 6,18 6,22 10,22 10,26 7,26 7,24 8,24 8,25 9,25 9,23 6,23 6,27 10,27 10,31 7,31 7,29 8,29 8,30 9,30 9,28 6,28 6,32 10,32 10,36 7,36 7,34 8,34 8,35 9,35 9,33 6,33 6,37 10,37 10,41 7,41 7,39 8,39 8,40 9,40 9,38 6,38 6,42 10,42 10,45 7,45 7,44 9,44 9,43 6,43 6,46Z" transform="translate(0.5 -0.5)" fill="none" stroke="#26201d" stroke-width="0.5"/>
</svg>
