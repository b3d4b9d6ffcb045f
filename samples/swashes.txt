letter l
230,90 (180,30) (140,-10) 95,-10 (45,-10) (30,40) 48,110 (98,305) (150,500) 205,690 275,700 (215,505) (160,310) 115,125 (102,72) (104,40) 130,40 (155,40) (190,72) 220,108
letter l.swash
230,90 (180,30) (140,-10) 95,-10 (45,-10) (30,40) 48,110 (98,305) (150,500) 205,690 275,700 (215,505) (160,310) 115,125 (102,72) (104,40) 130,40 (155,40) (190,72) 220,108 (265,162) (330,220) 410,220 (480,220) (510,180) 570,180 (615,180) (645,210) 650,255 (665,195) (630,140) 565,140 (500,140) (470,190) 405,190 (340,190) (280,150)
letter c
330,90 (270,25) (205,-10) 140,-10 (65,-10) (30,45) 30,125 (30,265) (135,400) 250,400 (300,400) (330,370) 325,325 265,310 (270,350) (260,370) 235,370 (165,370) (100,245) 100,135 (100,70) (125,35) 175,35 (220,35) (275,62) 320,108
letter c.swash
330,90 (380,150) (440,190) 505,190 (570,190) (600,140) 665,140 (730,140) (765,195) 750,255 (745,210) (715,180) 670,180 (610,180) (580,220) 510,220 (430,220) (365,162) 320,108 (275,62) (220,35) 175,35 (125,35) (100,70) 100,135 (100,245) (165,370) 235,370 (260,370) (270,350) 265,310 325,325 (330,370) (300,400) 250,400 (135,400) (30,265) 30,125 (30,45) (65,-10) 140,-10 (205,-10) (270,25)
