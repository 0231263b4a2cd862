ticket,lot,class,weighing,head,kg,rejected_head,rejected_kg,note
1,a,steer_calf,off_pasture,3,60,1,20,
2,A,bull,off_pasture,3,4500,1,1500,lame
3,B,steer,off_pasture,18,9000.500,0,0,
4,B,steer,off_pasture,2,820,2,820,240
