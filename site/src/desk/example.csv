Name,Quiz 1,Quiz 2
Amara,29,20
Ben,13,19
Carlos,29,16
Dina,19,28
Eli,18,18
Farah,20,23
Grace,24,20
Hiro,18,20
Isla,10,9
Jamal,21,13
Kira,16,26
Leo,23,20
Maya,6,16
Noah,14,14
Olga,19,23
Pablo,22,20
Quinn,18,21
Rani,28,25
Sam,21,19
Tess,18,14
Uma,24,22
Victor,26,27
Wen,24,25
Ximena,16,19
Yusuf,20,22
Zoe,23,14
Arlo,16,19
Bianca,19,18
