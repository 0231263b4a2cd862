ticket;lot;class;weighing;head;kg;rejected_head;rejected_kg
1;A;steer_calf;off_pasture;10;2000;0;0
2;B;steer_calf;dry;10;1900,01;0;0
3;C;steer_calf;dry;10;1700;0;0
4;D;steer_calf;dry;10;1699,99;0;0
