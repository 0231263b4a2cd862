ticket,lot,class,weighing,head,kg,rejected_head,rejected_kg
1,A,heifer,penned,10,3200,0,0
2,B,steer,off_pasture,3,1333,0,0
