ticket,lot,class,weighing,head,kg,rejected_head,rejected_kg
1,A,steer_calf,off_pasture,32,6620,0,0
2,A,steer_calf,penned,28,5640,0,0
3,B,cow,off_pasture,24,10850,0,0
