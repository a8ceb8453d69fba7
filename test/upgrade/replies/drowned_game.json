{"id":"0664842fd2f8c0dd7135799a01e762a0","title":"\u001b[2J\n","seed":7,"year":2,"is_over":false,"river":{"reaches":[{"width":20,"inflow":4000,"villages":[{"name":"Upton","side":"left","fields":20,"wetland":0,"homes":0,"workdays":30,"bank_height":0,"bank_wear":2,"granary":"hill"},{"name":"Ferry","side":"right","fields":20,"wetland":0,"homes":0,"workdays":30,"bank_height":0,"bank_wear":2,"granary":"riverside"}]}]},"villages":[{"name":"Upton","sacks":-10,"free_days":30,"possible_works":{"raise_bank":10,"repair_bank":5,"move_granary":20,"set_aside_wetland":20}},{"name":"Ferry","sacks":0,"free_days":30,"possible_works":{"raise_bank":10,"repair_bank":5,"move_granary":20,"set_aside_wetland":20}}],"projects":[]}