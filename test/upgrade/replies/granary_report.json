{"year":1,"who_paid":["Upton's granary move saved nobody anything this year. In flood losses, it cost Upton 2 sacks. The work took 20 days from Upton."],"strength_by_day":[51,76,102,128,102,76,51],"water":{"entered":18752,"stored":0,"soaked_up":1040,"passed_downstream":17712},"villages":[{"name":"Upton","story":"Upton stood in 18 cm of water, and lost 36 sacks. Upton's granary move raised its losses by 2 sacks. With none of this year's works, it would have lost 34 sacks.","raised_by":[{"project":1,"village":"Upton","work":"move_granary","sacks":2}],"lowered_by":[],"harvest":200,"lost":36,"losses":{"crops":36,"homes":0,"granary":0},"lost_with_no_new_works":34,"deepest":18,"days":[{"level":81,"bank_height":150,"spilled":0,"into_wetland":0},{"level":121,"bank_height":150,"spilled":0,"into_wetland":0},{"level":154,"bank_height":150,"spilled":80,"into_wetland":0},{"level":168,"bank_height":150,"spilled":360,"into_wetland":0},{"level":154,"bank_height":150,"spilled":80,"into_wetland":0},{"level":121,"bank_height":150,"spilled":0,"into_wetland":0},{"level":81,"bank_height":150,"spilled":0,"into_wetland":0}]},{"name":"Ferry","story":"Ferry stood in 18 cm of water, and lost 36 sacks.","raised_by":[],"lowered_by":[],"harvest":200,"lost":36,"losses":{"crops":36,"homes":0,"granary":0},"lost_with_no_new_works":36,"deepest":18,"days":[{"level":81,"bank_height":150,"spilled":0,"into_wetland":0},{"level":121,"bank_height":150,"spilled":0,"into_wetland":0},{"level":154,"bank_height":150,"spilled":80,"into_wetland":0},{"level":168,"bank_height":150,"spilled":360,"into_wetland":0},{"level":154,"bank_height":150,"spilled":80,"into_wetland":0},{"level":121,"bank_height":150,"spilled":0,"into_wetland":0},{"level":81,"bank_height":150,"spilled":0,"into_wetland":0}]}],"built":[{"project":{"number":1,"village":"Upton","work":"move_granary","days_needed":20,"days_short":0,"days_given":{"Upton":20}},"harvest_given_up":-10,"spared":[],"harmed":[{"village":"Upton","losses_with":36,"losses_without":34}]}],"lapsed":[]}