{"year":1,"who_paid":["Upton's higher bank saved Upton 217 sacks. In flood losses, it cost Ferry 89 sacks. The work took 25 days from Upton."],"strength_by_day":[51,76,102,128,102,76,51],"water":{"entered":23440,"stored":1000,"soaked_up":1320,"passed_downstream":21120},"villages":[{"name":"Upton","story":"Upton stood in 15 cm of water, and lost 30 sacks. Upton's higher bank lowered its losses by 217 sacks. With none of this year's works, it would have lost 247 sacks.","raised_by":[],"lowered_by":[{"project":1,"village":"Upton","work":"raise_bank","sacks":217}],"harvest":200,"lost":30,"losses":{"crops":30,"homes":0,"granary":0},"lost_with_no_new_works":247,"deepest":15,"days":[{"level":102,"bank_height":180,"spilled":0,"into_wetland":0},{"level":151,"bank_height":180,"spilled":0,"into_wetland":0},{"level":177,"bank_height":180,"spilled":0,"into_wetland":0},{"level":195,"bank_height":180,"spilled":300,"into_wetland":0},{"level":177,"bank_height":180,"spilled":0,"into_wetland":0},{"level":151,"bank_height":180,"spilled":0,"into_wetland":0},{"level":102,"bank_height":180,"spilled":0,"into_wetland":0}]},{"name":"Ferry","story":"Ferry stood in 79 cm of water, and lost 216 sacks. Upton's higher bank raised its losses by 89 sacks. With none of this year's works, it would have lost 127 sacks.","raised_by":[{"project":1,"village":"Upton","work":"raise_bank","sacks":89}],"lowered_by":[],"harvest":190,"lost":216,"losses":{"crops":158,"homes":58,"granary":0},"lost_with_no_new_works":127,"deepest":79,"days":[{"level":102,"bank_height":150,"spilled":0,"into_wetland":0},{"level":151,"bank_height":150,"spilled":20,"into_wetland":0},{"level":177,"bank_height":150,"spilled":540,"into_wetland":0},{"level":195,"bank_height":150,"spilled":900,"into_wetland":0},{"level":177,"bank_height":150,"spilled":540,"into_wetland":0},{"level":151,"bank_height":150,"spilled":20,"into_wetland":0},{"level":102,"bank_height":150,"spilled":0,"into_wetland":0}]}],"built":[{"project":{"number":1,"village":"Upton","work":"raise_bank","days_needed":25,"days_short":0,"days_given":{"Upton":25}},"harvest_given_up":0,"spared":[{"village":"Upton","losses_with":30,"losses_without":247}],"harmed":[{"village":"Ferry","losses_with":216,"losses_without":127}]}],"lapsed":[]}