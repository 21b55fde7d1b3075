# Keep the top and a badge at the front whole, and put a seam up the back.
protect crown
protect within 10 of 97,0,26
seam -100,0,0 -50,0,87
