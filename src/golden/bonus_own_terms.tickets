ticket,lot,class,weighing,head,kg,rejected_head,rejected_kg
1,A,steer_calf,off_pasture,10,2000,0,0
