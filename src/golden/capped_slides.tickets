ticket	lot	class	weighing	head	kg	rejected_head	rejected_kg
1	A	steer_calf	off_pasture	10	2400	0	0
2	B	steer_calf	off_pasture	10	1400.5	0	0
