ticket,lot,class,weighing,head,kg,rejected_head,rejected_kg
1041,A,steer_calf,off_pasture,32,6620,2,310
1042,A,steer_calf,penned_overnight,28,5640,0,0
1043,B,cow,off_pasture,24,10850,0,0
