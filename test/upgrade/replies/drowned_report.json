{"year":1,"who_paid":[],"strength_by_day":[51,76,102,128,102,76,51],"water":{"entered":23440,"stored":5200,"soaked_up":2800,"passed_downstream":15440},"villages":[{"name":"Upton","story":"Upton stood in 160 cm of water, and lost 200 sacks.","raised_by":[],"lowered_by":[],"harvest":190,"lost":200,"losses":{"crops":200,"homes":0,"granary":0},"lost_with_no_new_works":200,"deepest":160,"days":[{"level":34,"bank_height":0,"spilled":680,"into_wetland":0},{"level":66,"bank_height":0,"spilled":840,"into_wetland":0},{"level":105,"bank_height":0,"spilled":980,"into_wetland":0},{"level":148,"bank_height":0,"spilled":1060,"into_wetland":0},{"level":160,"bank_height":0,"spilled":440,"into_wetland":0},{"level":150,"bank_height":0,"spilled":0,"into_wetland":0},{"level":102,"bank_height":0,"spilled":0,"into_wetland":0}]},{"name":"Ferry","story":"Ferry stood in 160 cm of water, and lost 200 sacks.","raised_by":[],"lowered_by":[],"harvest":200,"lost":200,"losses":{"crops":200,"homes":0,"granary":0},"lost_with_no_new_works":200,"deepest":160,"days":[{"level":34,"bank_height":0,"spilled":680,"into_wetland":0},{"level":66,"bank_height":0,"spilled":840,"into_wetland":0},{"level":105,"bank_height":0,"spilled":980,"into_wetland":0},{"level":148,"bank_height":0,"spilled":1060,"into_wetland":0},{"level":160,"bank_height":0,"spilled":440,"into_wetland":0},{"level":150,"bank_height":0,"spilled":0,"into_wetland":0},{"level":102,"bank_height":0,"spilled":0,"into_wetland":0}]}],"built":[],"lapsed":[]}