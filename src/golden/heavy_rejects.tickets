ticket,lot,class,weighing,head,kg,rejected_kg,rejected_head,note
1,A,cow,off_pasture,100,45000,21001,50,
