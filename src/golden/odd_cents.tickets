ticket,lot,class,weighing,head,kg,rejected_head,rejected_kg
1,A,cow,penned,1,400,0,0
2,B,cow,penned,1,400,0,0
3,C,cow,penned,1,400,0,0
