received,sender,text
2027-01-04T09:12,+254700000001,WP1 28KCDH 1/1 0101Z4013101D00 4FK
2027-01-04T11:40,+254700000002,WP2 LHO59B 2/2 10FNeeds a new rod 00Q
2027-01-04T11:41,+254700000002,"WP2 LHO59B 1/2 0BF1Z48Kaloleni200C25011LThe children walk two hours to the river, and miss school2*21FThe vendor's price has doubled since the pump broke WUW"
2027-01-04T11:58,+254700000002,"WP2 LHO59B 1/2 0BF1Z48Kaloleni200C25011LThe children walk two hours to the river, and miss school2*21FThe vendor's price has doubled since the pump broke WUW"
2027-01-05T08:03,+254700000002,"WP2 1EMQM2 1/3 0081Z5DMwembe Tayari1124100J1YIt takes half an hour to fill one can, so the queue starts before dawn7100J1SThe pipe leaks at the joint, an Q3H"
2027-01-05T08:04,+254700000002,WP2 1EMQM2 3/3 hether the next visit could bring it. QN0
2027-01-05T10:30,+254700000001,"Out of airtime, please top up"
2027-01-05T14:15,+254700000001,WP1 1QRFCT 1/1 0111Z5**0QThe caretaker sent me away XH0
2027-01-06T09:47,+254700000001,WP1 6W7PBR 1/1 0121Z60008All
