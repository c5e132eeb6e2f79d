id,received,from,address,via,subject,questions,reference
L1,2026-12-01,Ann Lee,4 Elm Street,,Pension delay,Why was it stopped?; When will arrears be paid?,
L2,2026-12-07,Bo Ray,9 Oak Road,,Save the wolves,,
L3,2026-12-08,Cy Diaz,2 Ash Lane,,Please save our wolves!,,
L4,2026-12-15,"Lee, Mrs A.",4 Elm St,,Second request: pension delay,,
L5,2026-12-21,Ann Lee,,Sen. Maria Ortiz,Constituent Ann Lee: pension delay,,
L6,2026-12-22,Di Okafor,7 Fir Court,,Save the wolves,,
L7,2027-01-04,Ed Novak,5 Yew Drive,,Parking permit,,
