date,event,payment,dispute,stage,reason,amount,documents
2026-10-02,payment,P-1001,,,,480.00,
2026-10-20,notice,P-1001,D-1,chargeback,fraud,480.00,
2026-10-28,submission,P-1001,D-1,,,,invoice;3ds_record
2026-11-16,notice,P-1001,D-1,rebuttal,fraud,400.00,
2026-11-20,submission,P-1001,D-1,,,,rebuttal_letter
2026-11-27,notice,P-1001,D-1,arbitration,fraud,,
2026-11-30,submission,P-1001,D-1,,,,case_file
2026-11-21,payment,P-1002,,,,120.00,
2026-12-01,refund,P-1002,,,,30.00,
2026-12-10,notice,P-1002,D-2,inquiry,fraud,120.00,
2026-12-14,submission,P-1002,D-2,,,,receipt
2026-12-24,notice,P-1002,D-2,chargeback,not_received,,
2026-12-28,concession,P-1002,D-2,,,20.00,
2026-12-03,payment,P-1003,,,,75.50,
2026-12-15,notice,P-1003,D-3,inquiry,fraud,75.50,
2026-12-18,withdrawal,P-1003,D-3,,,25.50,
2026-12-23,submission,P-1003,D-3,,,,receipt
