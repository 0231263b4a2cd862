ticket,lot,class,weighing,head,kg,rejected_head,rejected_kg
1,A,steer,off_pasture,20,9000,0,0
