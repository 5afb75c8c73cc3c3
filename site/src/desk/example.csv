Name,Quiz 1,Quiz 2
Amara,14,12
Ben,20,17
Carlos,24,15
Dina,9,12
Eli,23,24
Farah,30,27
Grace,25,21
Hiro,21,20
Isla,28,23
Jamal,27,17
Kira,23,23
Leo,19,19
Maya,17,21
Noah,20,26
Olga,13,14
Pablo,17,9
Quinn,22,21
Rani,18,15
Sam,22,17
Tess,23,17
Uma,25,20
Victor,20,23
Wen,18,17
Ximena,23,26
Yusuf,21,18
Zoe,26,23
Arlo,22,10
Bianca,10,20
