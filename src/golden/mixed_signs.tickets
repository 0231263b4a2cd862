ticket,lot,class,weighing,head,kg,rejected_head,rejected_kg
1,A,cow,penned,10,4000,9,3580
