id,camera,time,caption
A_0012.jpg,Lee,2026-05-09 14:41:02,"Harbour City's Nico Albers (12) saves during the warm-up at Quay Road."
A_0107.jpg,Lee,2026-05-09 15:09:31,"Northgate's Kofi Mensah (6), left, battles for the ball with Harbour's Søren Møller (8)."
A_0151.jpg,Lee,2026-05-09 15:16:09,"Referee Ann Whitlock shows a yellow card to Tom Reed (4) of Northgate Rovers."
A_0233.jpg,Lee,2026-05-09 15:27:01,"Harbour City's Marco Silvera (7) scores past goalkeeper Pavel Hartl to make it 1-0."
A_0240.jpg,Lee,2026-05-09 15:27:24,"Silvera celebrates with Chidi Okafor and Liam O'Dowd after scoring."
A_0318.jpg,Lee,2026-05-09 15:38:20,"Idris Kamara is booked after a foul on Kenji Mori."
A_0502.jpg,Lee,2026-05-09 16:19:58,"Marco Silvera celebrates after scoring for Harbour City."
A_0555.jpg,Lee,2026-05-09 16:24:50,"Jonas Berg (14) replaces Marco Silvera (9)."
A_0590.jpg,Lee,2026-05-09 16:30:12,"Silvera shoots as Anton Weiss looks on."
A_0633.jpg,Lee,2026-05-09 16:33:15,"Tom Reed reacts after being sent off."
A_0701.jpg,Lee,2026-05-09 16:49:40,"Silvera, who scored the opener, watches from the bench."
DSC_4410.jpg,Osei,2026-05-09 14:11:48,"reed is booked"
DSC_4502.jpg,Osei,2026-05-09 14:45:44,"Andres Ibanez of Northgate heads home to make it 1-1 just before half-time."
DSC_4610.jpg,Osei,2026-05-09 15:15:30,"Okafor (7) scores to give Harbour a 2-0 lead."
DSC_4677.jpg,Osei,2026-05-09 15:28:41,"Reed is shown a second yellow card."
DSC_4720.jpg,Osei,2026-05-09 15:37:05,"Northgate's Tom Reed (4) tackles Ben Long (6)."
DSC_4755.jpg,Osei,2026-05-09 15:41:33,"Anton Wiess scores an own goal."
DSC_4801.jpg,Osei,2026-05-09 15:54:10,"Harbour players celebrate their 3-1 win after the match."
IMG_0031.jpg,Remote,2000-01-01 00:41:17,"Silvera scores. Harbour City won 2-1."
IMG_0058.jpg,Remote,2000-01-01 01:48:02,"Silvera shoots."
IMG_0064.jpg,Remote,2000-01-01 01:52:44,"Northgate keeper Gus Tanner (1) catches the ball."
