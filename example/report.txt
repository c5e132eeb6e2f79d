Answers and copies owed on 2027-01-08: 4
Due         Working days  Matter  Owed to           Address      What
2026-12-30  6 late        L1      Ann Lee           4 Elm St     answer: When will arrears be paid?
2027-01-12  2 left        L1      Sen. Maria Ortiz               copy of R2, about Ann Lee
2027-01-22  9 left        L6      Di Okafor         7 Fir Court  answer: Save the wolves
2027-02-02  16 left       L7      Ed Novak          5 Yew Drive  answer: Parking permit

Entries to check: 1
Entry  Person    Doubt
R3     Ed Novak  reply not paired, but it may belong with L7
