ticket,lot,class,weighing,head,kg,rejected_head,rejected_kg
1,B,bull,off_pasture,2,1500,0,0
