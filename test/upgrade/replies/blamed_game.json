{"id":"0664842fd30860b084c357e34c00fc40","title":"Blame","seed":7,"year":2,"is_over":false,"river":{"reaches":[{"width":20,"inflow":4000,"villages":[{"name":"Upton","side":"left","fields":20,"wetland":0,"homes":30,"workdays":30,"bank_height":180,"bank_wear":2,"granary":"riverside"},{"name":"Ferry","side":"right","fields":20,"wetland":0,"homes":30,"workdays":30,"bank_height":150,"bank_wear":2,"granary":"hill"}]}]},"villages":[{"name":"Upton","sacks":170,"free_days":30,"possible_works":{"raise_bank":28,"repair_bank":11,"move_granary":20,"set_aside_wetland":20}},{"name":"Ferry","sacks":-26,"free_days":30,"possible_works":{"raise_bank":25,"repair_bank":10,"move_granary":20,"set_aside_wetland":20}}],"projects":[]}