{"id":"06648ba9087740e4b0ca702ced22e131","title":"Granary comes down","seed":7,"year":2,"is_over":false,"river":{"reaches":[{"width":20,"inflow":3200,"villages":[{"name":"Upton","side":"left","fields":20,"wetland":0,"homes":0,"workdays":30,"bank_height":150,"bank_wear":2,"granary":"riverside"},{"name":"Ferry","side":"right","fields":20,"wetland":0,"homes":30,"workdays":30,"bank_height":150,"bank_wear":2,"granary":"riverside"}]}]},"villages":[{"name":"Upton","sacks":164,"free_days":30,"possible_works":{"raise_bank":25,"repair_bank":10,"move_granary":20,"set_aside_wetland":20}},{"name":"Ferry","sacks":164,"free_days":30,"possible_works":{"raise_bank":25,"repair_bank":10,"move_granary":20,"set_aside_wetland":20}}],"projects":[]}